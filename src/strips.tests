import ./sketches { sketch }

test "a ring is judged against the widest on its own strip" {
  expect Strip([100, 80, 79, 41, 40, 1]).kinds
    == [:wide, :wide, :middling, :middling, :narrow, :narrow]
}

test "a slow tree matches a fast one, though its wide rings are the other's middling ones" {
  expect compare(Strip([200, 120, 50, 190]), Strip([110, 66, 28, 105]), 0) == :matching
}

test "only the shared rings are compared, on either side" {
  expect compare(sketch("..mW.m"), sketch("W.mWW"), 3) == :matching
  expect compare(sketch("W.mWW"), sketch("..mW.m"), -3) == :matching
  expect shared_rings(sketch("..mW.m"), sketch("W.mWW"), 3) == 3
  expect shared_rings(sketch("..mW.m"), sketch("W."), 2) == 2
  expect shared_rings(sketch("W."), sketch("W."), each(-5, -2, 2, 5)) == 0
}

test "it takes three differences, with a wide ring against a narrow one, to be clearly wrong" {
  expect compare(sketch("WW.mW"), sketch("W.mWW"), 0) == :clearly_wrong
  expect compare(sketch("WW.mW"), sketch("W.WmW"), 0) == :near_miss
  expect compare(sketch("WW.mW"), sketch("WmmWm"), 0) == :near_miss
}

test "the verdict is the same whichever strip is on top" (upper: List<Width>, lower: List<Width>) {
  one = Strip(upper + [100])
  other = Strip(lower + [100])
  for shift in -other.size()..=one.size() {
    expect compare(one, other, shift) == compare(other, one, -shift)
  }
}
