import ./printed { marks_of }

// A Width is in hundredths of a millimetre, and the paper is measured in tenths.
test "each bar is ten times as tall as its ring is wide, in a 4.5 mm slot" (widths: List<Width>) {
  rings = widths + [1, 200]
  drawn = marks_of(bars(Strip(rings), _ => "black").xml())
  expect drawn.map(mark => mark.height()) == rings.map(width => F64(width))
  for ring, mark in drawn {
    expect (mark.left, mark.width(), mark.bottom) == (F64(45 * ring + 6), 33.0, 0.0)
  }
}

test "each bar has the colour of its own ring's kind" {
  drawn = marks_of(bars(Strip([100, 25, 60, 90]), kind => kind.name).xml())
  expect drawn.map(mark => mark.colour) == ["wide", "narrow", "middling", "wide"]
}
