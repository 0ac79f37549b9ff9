// The chain of trees that a puzzle is made of, and the test of every alignment that makes it fair.
// A Chain can only be made here, so nothing unfair can be drawn.
import ./pieces { make_up, pieces_of }
import ./strips { Shift, Strip, all_rings_match, compare, is_plainly_wrong, overlap, shared_rings }

// There was no year 0, so counting back past the year 1 would go wrong.
pub type Year = Int where 1 <= it <= 9999

// Ring i of the strip grew in `first_year + i`.
pub data Tree { first_year: Year, strip: Strip }

// The year of the outermost ring. A beam's tree was felled in this year.
pub fn Tree.last_year(self) -> Int {
  claim result - @first_year + 1 == @strip.widths.size

  @first_year + @strip.size() - 1
}

// Where `lower` belongs against `upper`.
pub fn true_shift(upper: Tree, lower: Tree) -> Shift { lower.first_year - upper.first_year }

// If this alignment is the right one, its rings match. If it's a wrong one that's long enough to
// count, it's visibly wrong.
spec fn is_honest(upper: Tree, lower: Tree, shift: Int, min_overlap: Int) -> Bool {
  if shift == lower.first_year - upper.first_year {
    all_rings_match(upper.strip, lower.strip, shift)
  } else {
    overlap(upper.strip, lower.strip, shift) < min_overlap
      or is_plainly_wrong(upper.strip, lower.strip, shift)
  }
}

spec fn is_honest_pair(upper: Tree, lower: Tree, min_overlap: Int) -> Bool {
  every shift: Int { is_honest(upper, lower, shift, min_overlap) }
}

spec fn are_all_honest(trees: [Tree], min_overlap: Int) -> Bool {
  every j in 0..trees.size {
    every i in 0..j { is_honest_pair(trees[i], trees[j], min_overlap) }
  }
}

// The first tree is the living one. Each of the others is a beam, which was felled before the tree
// ahead of it, and shares at least `min_overlap` years with it, but with no younger one. If the
// living tree is ancient, it's printed as `pieces`, which a child may use loose or taped together.
pub type Chain {
  pub readonly trees: List<Tree>,
  pub readonly pieces: List<Tree>,
  pub readonly min_overlap: Int,
}
  claim @trees.size > 0 and @min_overlap > 0
  claim are_all_honest(@trees + @pieces, @min_overlap)
  claim are_all_joined(@trees, @min_overlap)
  claim only_neighbours_meet(@trees, @min_overlap)
  claim if @trees[0].strip.widths.size < 100 {
    @pieces.is_empty()
  } else {
    make_up(@pieces, @trees[0])
  }

spec fn are_all_joined(trees: [Tree], min_overlap: Int) -> Bool {
  every i in 1..trees.size { is_joined(trees[i - 1], trees[i], min_overlap) }
}

spec fn is_joined(younger: Tree, older: Tree, min_overlap: Int) -> Bool {
  overlap(younger.strip, older.strip, older.first_year - younger.first_year) >= min_overlap
    and older.first_year + older.strip.kinds.size < younger.first_year + younger.strip.kinds.size
}

// Otherwise a beam would fit under two strips, and the key only names one.
spec fn only_neighbours_meet(trees: [Tree], min_overlap: Int) -> Bool {
  every j in 2..trees.size {
    every i in 0..j - 1 {
      overlap(trees[i].strip, trees[j].strip, trees[j].first_year - trees[i].first_year)
        < min_overlap
    }
  }
}

// An alignment that would mislead a child, given as the years of the rings that it lays together.
pub data Misleading { upper_year: Int, lower_year: Int, rings: Int }

fn misleads(upper: Tree, lower: Tree, shift: Shift, min_overlap: Int) -> Bool {
  claim result == not is_honest(upper, lower, shift, min_overlap)

  if shift == true_shift(upper, lower) {
    compare(upper.strip, lower.strip, shift) != :matching
  } else {
    shared_rings(upper.strip, lower.strip, shift) >= min_overlap
      and compare(upper.strip, lower.strip, shift) != :clearly_wrong
  }
}

// Slides `lower` along the whole of `upper`, a ring at a time.
fn misleading_in_pair(upper: Tree, lower: Tree, min_overlap: Int) -> List<Misleading> {
  require min_overlap > 0
  claim result.is_empty() == is_honest_pair(upper, lower, min_overlap)

  var found = List<Misleading>()
  for shift in 1 - lower.strip.size()..upper.strip.size() {
    if misleads(upper, lower, shift, min_overlap) {
      found.push(Misleading {
        upper_year: upper.first_year + max(shift, 0),
        lower_year: lower.first_year + max(-shift, 0),
        rings: shared_rings(upper.strip, lower.strip, shift),
      })
    }
  }

  found
}

// Tests every alignment of every two trees.
pub fn misleading_alignments(trees: [Tree], min_overlap: Int) -> List<Misleading> {
  require min_overlap > 0
  claim result.is_empty() == are_all_honest(trees, min_overlap)

  var found = List<Misleading>()
  for j in 0..trees.size {
    spec was_empty = found.is_empty()
    for i in 0..j {
      invariant if found.is_empty() {
        was_empty and every done in 0..i { is_honest_pair(trees[done], trees[j], min_overlap) }
      }

      found.append(misleading_in_pair(trees[i], trees[j], min_overlap))
    }
  }

  found
}

// Every strip that a child may hold: each tree, and each loose piece of an ancient oak. A piece is
// compared with the whole oak too, which shows up a ring that's of another kind on it.
pub fn with_loose_pieces(trees: [Tree]) -> List<Tree> {
  require trees.size > 0

  trees + pieces_of(trees[0])
}

// The number of years in which both trees grew.
pub fn shared_years(one: Tree, other: Tree) -> Int {
  shared_rings(one.strip, other.strip, true_shift(one, other))
}

// Returns a chain if the trees make a fair puzzle, and none if they don't.
pub fn Chain.checked(take trees: List<Tree>, min_overlap: Int) -> Chain? {
  require trees.size > 0 and min_overlap > 0
  claim if are_all_honest((old trees) + pieces_of((old trees)[0]), min_overlap)
      and are_all_joined(old trees, min_overlap)
      and only_neighbours_meet(old trees, min_overlap) {
    result is not none
  }

  claim if result is some(chain) {
    chain.trees == old trees
      and chain.pieces == pieces_of((old trees)[0])
      and chain.min_overlap == min_overlap
  }

  for i in 1..trees.size {
    if shared_years(trees[i - 1], trees[i]) < min_overlap { return none }
    if trees[i].last_year() >= trees[i - 1].last_year() { return none }
    if trees[..i - 1].any(younger => shared_years(younger, trees[i]) >= min_overlap) { return none }
  }

  if not misleading_alignments(with_loose_pieces(trees), min_overlap).is_empty() { return none }
  pieces = pieces_of(trees[0])
  Chain { trees, pieces, min_overlap }
}

pub fn Chain.living_tree(self) -> read Tree { @trees[0] }

pub fn Chain.has_ancient_oak(self) -> Bool { not @pieces.is_empty() }

// The number of the ring that lies above a beam's ring 0, on the strip ahead of it in the chain.
pub fn Chain.ring_above_bark(self, link: Size) -> Int {
  require 1 <= link < @trees.size

  // There's such a ring, and the sum that the children are told to do gives the felling year.
  claim 0 < result < @trees[link - 1].strip.size()
  claim @trees[link - 1].last_year() - result == @trees[link].last_year()

  younger = @trees[link - 1]
  older = @trees[link]
  younger.strip.ring_number(true_shift(younger, older) + older.strip.size() - 1)
}
