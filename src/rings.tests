import ./printed { marks_of }

// A Width is in hundredths of a millimetre, and the paper is measured in tenths.
test "each bar is ten times as tall as its ring is wide, in a 4.5 mm slot" (widths: List<Width>) {
  rings = widths + [1, 200]
  drawn = marks_of(bars(Strip(rings), _ => "black").xml())
  expect drawn.map(mark => mark.height()) == rings.map(width => F64(width))
  for ring, mark in drawn {
    expect (mark.left, mark.width(), mark.bottom) == (F64(45 * ring + 6), 33.0, 0.0)
  }
}

test "each bar has the colour of its own ring's kind" {
  drawn = marks_of(bars(Strip([100, 25, 60, 90]), kind => kind.name).xml())
  expect drawn.map(mark => mark.colour) == ["wide", "narrow", "middling", "wide"]
}

test "numbers run on from a piece's newest ring, and each is clear of its slot's edges" {
  newest = each(0, 67, 350)
  numbers = marks_of(ring_numbers(Strip(List.filled(50, Width(100))), newest).xml())
  expect numbers.map(mark => mark.words) == List.filled_by(50, ring => "{newest + 49 - ring}")
  for ring, number in numbers.map(mark => mark.inked()) {
    expect F64(45 * ring + 4) <= number.left and number.right <= F64(45 * ring + 41)
    expect number.font_size >= 25.0
  }
}
