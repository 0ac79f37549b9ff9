// What a chain's rules mean for the child who solves it. These are proofs, and none of it runs.
import ./chain { Chain, Tree }
import ./pieces { end_year }
import ./strips { all_rings_match, overlap, wide_meets_narrow }

// A child has laid a strip against the strip `against`, on their `turn`th move, and has worked out
// that its first ring grew in `first_year`.
pub data Placing { against: Size, turn: Size, first_year: Int }

// Even a careless child counts the overlap, and sees a wide ring against a narrow one.
spec fn seems_to_fit(upper: Tree, lower: Tree, shift: Int, min_overlap: Int) -> Bool {
  overlap(upper.strip, lower.strip, shift) >= min_overlap
    and not wide_meets_narrow(upper.strip, lower.strip, shift)
}

pub spec fn looks_right(chain: Chain, upper: Int, lower: Int, shift: Int) -> Bool {
  0 <= upper < chain.trees.size
    and 0 <= lower < chain.trees.size
    and upper != lower
    and seems_to_fit(chain.trees[upper], chain.trees[lower], shift, chain.min_overlap)
}

// Whichever two strips are picked up, only the true alignment looks right.
pub proof fn only_the_truth_looks_right(chain: Chain, upper: Int, lower: Int, shift: Int) {
  require looks_right(chain, upper, lower, shift)
  claim shift == chain.trees[lower].first_year - chain.trees[upper].first_year

  prove not wide_meets_narrow(chain.trees[lower].strip, chain.trees[upper].strip, -shift)
}

// A beam only looks right against the tree ahead of it and the one behind, so it fits under one.
pub proof fn only_neighbours_look_right(chain: Chain, upper: Int, lower: Int, shift: Int) {
  require looks_right(chain, upper, lower, shift)
  claim lower == upper + 1 or upper == lower + 1

  only_the_truth_looks_right(chain, upper, lower, shift)
}

// Every beam has a place against the tree ahead of it, so the puzzle can be finished.
pub proof fn every_beam_can_be_placed(chain: Chain, beam: Int) {
  require 1 <= beam < chain.trees.size

  spec shift = chain.trees[beam].first_year - chain.trees[beam - 1].first_year
  claim looks_right(chain, beam - 1, beam, shift)
  claim all_rings_match(chain.trees[beam - 1].strip, chain.trees[beam].strip, shift)
}

// A child starts from the living tree, and lays each beam against any strip that's already down.
// If every join looks right, then each strip has its true years, in whatever order it was done.
pub proof fn any_solution_is_the_key(chain: Chain, placings: [Placing], tree: Int) {
  require placings.size == chain.trees.size and 0 <= tree < placings.size
  require placings[0].first_year == chain.trees[0].first_year
  require every beam in 1..placings.size {
    against = placings[beam].against
    against < placings.size
      and placings[against].turn < placings[beam].turn
      and looks_right(
        chain,
        against,
        beam,
        placings[beam].first_year - placings[against].first_year,
      )
  }

  claim placings[tree].first_year == chain.trees[tree].first_year
  decreases placings[tree].turn

  if tree > 0 {
    against = placings[tree].against
    any_solution_is_the_key(chain, placings, against)
    shift = placings[tree].first_year - placings[against].first_year
    only_the_truth_looks_right(chain, against, tree, shift)
  }
}

// Before the oak is taped, a beam still only seems to fit under a piece at its true years.
pub proof fn a_loose_piece_dates_a_beam_truly(chain: Chain, piece: Int, beam: Int, shift: Int) {
  require 0 <= piece < chain.pieces.size and 1 <= beam < chain.trees.size
  require seems_to_fit(chain.pieces[piece], chain.trees[beam], shift, chain.min_overlap)
  claim shift == chain.trees[beam].first_year - chain.pieces[piece].first_year

  spec all = chain.trees + chain.pieces
  prove all[beam] == chain.trees[beam] and all[chain.trees.size + piece] == chain.pieces[piece]
  prove not wide_meets_narrow(chain.trees[beam].strip, chain.pieces[piece].strip, -shift)
}

pub proof fn no_piece_fits_under_another(chain: Chain, upper: Int, lower: Int, shift: Int) {
  require 0 <= upper < chain.pieces.size and 0 <= lower < chain.pieces.size and upper != lower
  claim not seems_to_fit(chain.pieces[upper], chain.pieces[lower], shift, chain.min_overlap)

  spec all = chain.trees + chain.pieces
  prove all[chain.trees.size + upper] == chain.pieces[upper]
    and all[chain.trees.size + lower] == chain.pieces[lower]
  pieces_share_no_year(chain, min(upper, lower), max(upper, lower))
  prove if wide_meets_narrow(chain.pieces[lower].strip, chain.pieces[upper].strip, -shift) {
    wide_meets_narrow(chain.pieces[upper].strip, chain.pieces[lower].strip, shift)
  }
}

proof fn pieces_share_no_year(chain: Chain, younger: Int, older: Int) {
  require 0 <= younger < older < chain.pieces.size
  claim end_year(chain.pieces[older]) <= chain.pieces[younger].first_year
  decreases older

  if older > younger + 1 { pieces_share_no_year(chain, younger, older - 1) }
}

// A ring is of the same kind beside its own piece's widest ring as beside the whole oak's.
pub proof fn taping_changes_no_kind(chain: Chain, piece: Int, ring: Int) {
  require 0 <= piece < chain.pieces.size and 0 <= ring < chain.pieces[piece].strip.kinds.size

  spec start = chain.pieces[piece].first_year - chain.trees[0].first_year
  claim chain.pieces[piece].strip.kinds[ring] == chain.trees[0].strip.kinds[start + ring]

  prove all_rings_match(chain.trees[0].strip, chain.pieces[piece].strip, start)
}
