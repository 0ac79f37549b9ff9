// What a child can see on the paper: the rings of one strip, and how two strips compare. Nothing
// here knows any years.

// The least that shows that an alignment is wrong. A single difference is too easy to overlook.
pub const min_differences = 3

// A ring's width, in hundredths of a millimetre.
pub type Width = Int where 1 <= it <= 200

// Where one strip's first ring lies against another's, in rings. It's negative if it's to the left.
pub type Shift = Int where -100_000 <= it <= 100_000

pub type Kind = narrow | middling | wide

// The rings of one tree, from the oldest to the one under the bark.
pub type Strip { pub readonly widths: List<Width>, pub readonly kinds: List<Kind> }
  claim @kinds.size == @widths.size and @widths.size > 0

  // A ring is wide if it's at least four fifths of every ring on the strip, and narrow if it's at
  // most two fifths of one.
  claim every i, width in @widths {
    (@kinds[i] == :wide) == every other in @widths { width * 5 >= other * 4 }
  }

  claim every i, width in @widths {
    (@kinds[i] == :narrow) == any other in @widths { width * 5 <= other * 2 }
  }

// Trees grow at different rates, so a ring is only wide or narrow beside its own tree's widest.
fn kind_of(width: Width, widest: Width) -> Kind {
  if width * 5 >= widest * 4 {
    :wide
  } else if width * 5 <= widest * 2 {
    :narrow
  } else {
    :middling
  }
}

pub fn Strip.new(take widths: List<Width>) -> Strip {
  require widths.size > 0
  claim result.widths == old widths

  widest = widths.max() else panic("a strip has rings")
  kinds = widths.map(width => kind_of(width, widest))
  Strip { widths, kinds }
}

pub fn Strip.size(self) -> Size { @kinds.size }

// Rings are numbered back from the bark, so a ring's number is its age in the tree's last year.
pub fn Strip.ring_number(self, ring: Int) -> Int {
  claim ring + result == @widths.size - 1

  @size() - 1 - ring
}

// The rings of `upper` that have one of `lower` beneath them are `first_shared..end_of_shared`.
pub spec fn first_shared(shift: Int) -> Int { max(shift, 0) }

pub spec fn end_of_shared(upper: Strip, lower: Strip, shift: Int) -> Int {
  min(upper.kinds.size, shift + lower.kinds.size)
}

pub spec fn overlap(upper: Strip, lower: Strip, shift: Int) -> Int {
  max(end_of_shared(upper, lower, shift) - first_shared(shift), 0)
}

pub spec fn all_rings_match(upper: Strip, lower: Strip, shift: Int) -> Bool {
  every i in first_shared(shift)..end_of_shared(upper, lower, shift) {
    upper.kinds[i] == lower.kinds[i - shift]
  }
}

pub spec fn wide_meets_narrow(upper: Strip, lower: Strip, shift: Int) -> Bool {
  any i in first_shared(shift)..end_of_shared(upper, lower, shift) {
    (upper.kinds[i] == :wide and lower.kinds[i - shift] == :narrow)
      or (upper.kinds[i] == :narrow and lower.kinds[i - shift] == :wide)
  }
}

// How many of the shared rings are of different kinds.
pub spec fn mismatches(upper: Strip, lower: Strip, shift: Int) -> Int {
  mismatches_before(upper, lower, shift, end_of_shared(upper, lower, shift))
}

spec fn mismatches_before(upper: Strip, lower: Strip, shift: Int, end: Int) -> Int {
  claim result >= 0
  decreases end - first_shared(shift)

  if end <= first_shared(shift) { return 0 }
  differs = upper.kinds.get(end - 1) != lower.kinds.get(end - 1 - shift)
  mismatches_before(upper, lower, shift, end - 1) + if differs { 1 } else { 0 }
}

pub spec fn is_plainly_wrong(upper: Strip, lower: Strip, shift: Int) -> Bool {
  wide_meets_narrow(upper, lower, shift) and mismatches(upper, lower, shift) >= 3
}

pub type Verdict =
  | matching       // Every shared ring is of the same kind.
  | near_miss      // Some differ, but a child could take it for a match.
  | clearly_wrong  // Several differ, and a wide ring meets a narrow one.

// Counts the rings that two strips share, when `lower` starts under ring `shift` of `upper`.
pub fn shared_rings(upper: Strip, lower: Strip, shift: Shift) -> Int {
  claim result == overlap(upper, lower, shift)

  max(min(upper.size(), shift + lower.size()) - max(shift, 0), 0)
}

table are_opposite(one: Kind, other: Kind) -> Bool {
  :wide   | :narrow => true
  :narrow | :wide   => true
  _       | _       => false
}

// Compares the shared rings, when `lower` starts under ring `shift` of `upper`.
pub fn compare(upper: Strip, lower: Strip, shift: Shift) -> Verdict {
  claim (result == :matching) == all_rings_match(upper, lower, shift)
  claim (result == :clearly_wrong) == is_plainly_wrong(upper, lower, shift)

  var differences = 0, has_opposite = false
  for i in max(shift, 0)..min(upper.size(), shift + lower.size()) {
    invariant differences == mismatches_before(upper, lower, shift, i)

    // This is why no differences means a match.
    invariant (differences == 0)
      == every done in first_shared(shift)..i { upper.kinds[done] == lower.kinds[done - shift] }
    invariant has_opposite == any done in first_shared(shift)..i {
      are_opposite(upper.kinds[done], lower.kinds[done - shift])
    }

    invariant not (has_opposite and differences >= 3)

    above = upper.kinds[i]
    below = lower.kinds[i - shift]
    if above != below { differences += 1 }
    if are_opposite(above, below) { has_opposite = true }
    if has_opposite and differences >= min_differences { return :clearly_wrong }
  }

  if differences == 0 { :matching } else { :near_miss }
}
