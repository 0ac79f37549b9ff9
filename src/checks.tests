// The checks that several pages' tests make. The lengths here don't come from the code that draws.
import ./page { Paper }
import ./printed { Mark }

// No mark is within 10 mm of the paper's edge. A text is only a point until it's been `inked`.
pub fn expect_inside_margins(marks: [Mark], paper: Paper) {
  (width, height) = match paper {
    :a4 => (2970.0, 2100.0)
    :letter => (2794.0, 2159.0)
  }

  for mark in marks {
    expect 100.0 <= mark.left and mark.right <= width - 100.0
    expect 100.0 <= mark.top and mark.bottom <= height - 100.0
  }
}

// No word or bar is painted over, by another or by a patch of colour. Lines may cross them.
pub fn expect_no_collisions(marks: [Mark]) {
  solid =
    marks.filter(mark => mark.shape != :line and mark.colour != "none").map(mark => mark.inked())
  for at, mark in solid {
    if mark.shape == :text or mark.groups.has("rings") {
      expect solid[at + 1..].filter(later => later.overlaps(mark)) == []
    }
  }
}
