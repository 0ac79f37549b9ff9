import ./samples { oak_with }

fn lengths(rings: Size) -> List<Size> {
  pieces_of(oak_with(rings)).map(piece => piece.strip.size())
}

expect lengths(54) == []
expect lengths(100) == [50, 50]
expect lengths(101) == [34, 34, 33]
expect lengths(151) == [38, 38, 38, 37]
expect lengths(400) == [50, 50, 50, 50, 50, 50, 50, 50]

test "an oak is cut into the fewest pieces of at most 50 rings, evenly, and longer ones first" {
  for rings in 100..=400 {
    cut = lengths(rings)
    expect (cut.size - 1) * 50 < rings
    expect cut.reversed().is_sorted() and cut[0] <= 50 and cut[0] - cut[cut.size - 1] <= 1
  }
}

test "end to end, the pieces have each of the oak's rings once, in its own year" {
  for rings in 100..=400 {
    oak = oak_with(rings)
    var taped = List<Int>()
    for _, piece in reverse pieces_of(oak) {
      expect piece.first_year == oak.first_year + taped.size
      for width in piece.strip.widths { taped.push(width) }
    }

    expect taped == oak.strip.widths.map(width => Int(width))
  }
}

test "a piece's rings are judged against its own widest" {
  oak = Tree {
    first_year: 1500,
    strip: Strip(List.filled_by(100, i => if i < 50 { 60 } else { 100 })),
  }

  expect oak.strip.kinds[0] == :middling
  expect pieces_of(oak)[1].strip.kinds[0] == :wide
}
