// The plans, oaks and hand-made puzzles that several modules' tests share.
import ./chain { Chain, Tree }
import ./forest { Plan }
import ./puzzle { Beam, Puzzle }
import ./sketches { older_piece, sketch, sketched_beam, younger_piece }
import ./strips { Strip }

// The usual plan, one that fills a sheet exactly, and the extremes, and then ancient oaks: the
// shortest piece with the shortest chain, and the longest with the longest. The last ones have
// beams of a set length.
pub const telling_plans: List<Plan> = [
  Plan { beams: 6, min_overlap: 10, sample_year: 2026 },
  Plan { beams: 4, min_overlap: 14, sample_year: 1850 },
  Plan { beams: 2, min_overlap: 8, sample_year: 9999 },
  Plan { beams: 2, min_overlap: 20, sample_year: 1000 },
  Plan { beams: 12, min_overlap: 8, sample_year: 1000 },
  Plan { beams: 12, min_overlap: 20, sample_year: 9999 },
  Plan { beams: 2, min_overlap: 20, sample_year: 9999, oak_rings: 101 },
  Plan { beams: 12, min_overlap: 8, sample_year: 1000, oak_rings: 400 },
  Plan { beams: 2, min_overlap: 20, sample_year: 9999, beam_rings: 25 },
  Plan { beams: 12, min_overlap: 20, sample_year: 1000, oak_rings: 101, beam_rings: 25 },
  Plan { beams: 4, min_overlap: 10, sample_year: 2026, beam_rings: 54 },
]

// An oak whose newest ring grew in 2026. Its first ring has the tallest bar that there can be, and
// any 199 in a row are all different, so that a ring that's out of place shows.
pub fn oak_with(rings: Size) -> Tree {
  Tree { first_year: 2027 - rings, strip: Strip(List.filled_by(rings, ring => 200 - ring % 199)) }
}

// Makes a puzzle by hand, from an oak and two beams that follow the plan.
pub fn sketched_puzzle(plan: Plan, trees: [Tree]) -> Puzzle {
  Puzzle {
    seed: 3,
    plan,
    town: "Fernwick",
    chain: Chain.checked(trees, plan.min_overlap) else panic("it's fair"),
    beams: [
      Beam { letter: 'A', building: "Mill", link: 1 },
      Beam { letter: 'B', building: "Inn", link: 2 },
    ],
  }
}

// The oak grew from 1900 to 1999, the Mill's tree from 1866 to 1909, and the Inn's from 1834 to
// 1877.
pub fn sketched_ancient_puzzle() -> Puzzle {
  sketched_puzzle(Plan { beams: 2, min_overlap: 10, sample_year: 1999, oak_rings: 100 }, [
    Tree { first_year: 1900, strip: sketch(older_piece + younger_piece) },
    Tree { first_year: 1866, strip: sketch(sketched_beam) },
    Tree { first_year: 1834, strip: sketch("...m.WmWW.W.m...mmWm.mmW..WmWWm.WWmWWW.Wm...") },
  ])
}
