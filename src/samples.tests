// Gives tests a whole puzzle.
import ./forest { Plan }
import ./puzzle { Puzzle, Seed }

// The usual plan, one that fills a sheet exactly, and the extremes.
pub const telling_plans: List<Plan> = [
  Plan { beams: 6, min_overlap: 10, sample_year: 2026 },
  Plan { beams: 4, min_overlap: 14, sample_year: 1850 },
  Plan { beams: 2, min_overlap: 8, sample_year: 9999 },
  Plan { beams: 2, min_overlap: 20, sample_year: 1000 },
  Plan { beams: 12, min_overlap: 8, sample_year: 1000 },
  Plan { beams: 12, min_overlap: 20, sample_year: 9999 },
]

pub fn invented(seed: Seed, plan: Plan) -> Puzzle {
  Puzzle.invent(seed, plan) else panic("the search gave up")
}
