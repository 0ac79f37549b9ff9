// What a chain's rules mean for the child who solves it. These are proofs, and none of it runs.
import ./chain { Chain }
import ./strips { all_rings_match, overlap, wide_meets_narrow }

// A child has laid a strip against the strip `against`, on their `turn`th move, and has worked out
// that its first ring grew in `first_year`.
pub data Placing { against: Size, turn: Size, first_year: Int }

// Even a careless child counts the overlap, and sees a wide ring against a narrow one.
pub spec fn looks_right(chain: Chain, upper: Int, lower: Int, shift: Int) -> Bool {
  0 <= upper < chain.trees.size
    and 0 <= lower < chain.trees.size
    and upper != lower
    and overlap(chain.trees[upper].strip, chain.trees[lower].strip, shift) >= chain.min_overlap
    and not wide_meets_narrow(chain.trees[upper].strip, chain.trees[lower].strip, shift)
}

// Whichever two strips are picked up, only the true alignment looks right.
pub proof fn only_the_truth_looks_right(chain: Chain, upper: Int, lower: Int, shift: Int) {
  require looks_right(chain, upper, lower, shift)
  claim shift == chain.trees[lower].first_year - chain.trees[upper].first_year

  prove not wide_meets_narrow(chain.trees[lower].strip, chain.trees[upper].strip, -shift)
}

// Every beam has a place against the tree ahead of it, so the puzzle can be finished.
pub proof fn every_beam_can_be_placed(chain: Chain, beam: Int) {
  require 1 <= beam < chain.trees.size

  spec shift = chain.trees[beam].first_year - chain.trees[beam - 1].first_year
  claim looks_right(chain, beam - 1, beam, shift)
  claim all_rings_match(chain.trees[beam - 1].strip, chain.trees[beam].strip, shift)
}

// A child starts from the living tree, and lays each beam against any strip that's already down.
// If every join looks right, then each strip has its true years, in whatever order it was done.
pub proof fn any_solution_is_the_key(chain: Chain, placings: [Placing], tree: Int) {
  require placings.size == chain.trees.size and 0 <= tree < placings.size
  require placings[0].first_year == chain.trees[0].first_year
  require every beam in 1..placings.size {
    against = placings[beam].against
    against < placings.size
      and placings[against].turn < placings[beam].turn
      and looks_right(
        chain,
        against,
        beam,
        placings[beam].first_year - placings[against].first_year,
      )
  }

  claim placings[tree].first_year == chain.trees[tree].first_year
  decreases placings[tree].turn

  if tree > 0 {
    against = placings[tree].against
    any_solution_is_the_key(chain, placings, against)
    shift = placings[tree].first_year - placings[against].first_year
    only_the_truth_looks_right(chain, against, tree, shift)
  }
}
