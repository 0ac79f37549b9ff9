// Gives tests a whole puzzle.
import ./chain { Chain, Tree }
import ./forest { Plan }
import ./puzzle { Beam, Puzzle, Seed }
import ./sketches { older_piece, sketch, sketched_beam, younger_piece }

// The usual plan, one that fills a sheet exactly, and the extremes, and then ancient oaks: the
// shortest piece with the shortest chain, and the longest with the longest. The last ones have
// beams of a set length.
pub const telling_plans: List<Plan> = [
  Plan { beams: 6, min_overlap: 10, sample_year: 2026 },
  Plan { beams: 4, min_overlap: 14, sample_year: 1850 },
  Plan { beams: 2, min_overlap: 8, sample_year: 9999 },
  Plan { beams: 2, min_overlap: 20, sample_year: 1000 },
  Plan { beams: 12, min_overlap: 8, sample_year: 1000 },
  Plan { beams: 12, min_overlap: 20, sample_year: 9999 },
  Plan { beams: 2, min_overlap: 20, sample_year: 9999, oak_rings: 101 },
  Plan { beams: 12, min_overlap: 8, sample_year: 1000, oak_rings: 400 },
  Plan { beams: 2, min_overlap: 20, sample_year: 9999, beam_rings: 25 },
  Plan { beams: 12, min_overlap: 20, sample_year: 1000, oak_rings: 101, beam_rings: 25 },
  Plan { beams: 4, min_overlap: 10, sample_year: 2026, beam_rings: 54 },
]

pub fn invented(seed: Seed, plan: Plan) -> Puzzle { Puzzle.invent(seed, plan) }

// The oak grew from 1900 to 1999, and the beam's tree from 1866 to 1909.
pub fn sketched_ancient_puzzle() -> Puzzle {
  trees: List<Tree> = [
    Tree { first_year: 1900, strip: sketch(older_piece + younger_piece) },
    Tree { first_year: 1866, strip: sketch(sketched_beam) },
  ]
  Puzzle {
    seed: 3,
    town: "Fernwick",
    chain: Chain.checked(trees, 10) else panic("it's fair"),
    beams: [Beam { letter: 'A', building: "Mill", link: 1 }],
  }
}
