// The rules that every page keeps, whichever module draws it: its size, its margins, and that
// nothing on it collides.
import ./checks { expect_inside_margins, expect_no_collisions }
import ./fonts { Font }
import ./forest { Plan }
import ./main { pages_of }
import ./page { Paper }
import ./printed { groups, marks_of }
import ./puzzle { Beam, Puzzle, Seed }
import ./samples { telling_plans }

test "every page prints at its true size, with nothing within 10 mm of an edge" (
  seed: Seed,
  plan: Plan,
  paper: Paper,
) {
  size = match paper {
    :a4 => `width="297mm" height="210mm" viewBox="0 0 2970 2100"`
    :letter => `width="279.4mm" height="215.9mm" viewBox="0 0 2794 2159"`
  }

  for page in pages_of(Puzzle.invent(seed, plan), paper) {
    expect page.svg.contains(size)
    marks = marks_of(page.svg)[1..].map(mark => mark.inked())  // The first is the paper.
    expect_inside_margins(marks, paper)
    for mark in marks { expect mark.colour != "white" or mark.words == "BARK" }
  }
}

fn expect_margins_in_each_font(puzzle: Puzzle) {
  for page in pages_of(puzzle, :letter) {  // It's the narrower paper.
    words = marks_of(page.svg).filter(mark => mark.shape == :text)
    for font in Font.all {
      expect_inside_margins(words.map(mark => mark.inked_in(font)), :letter)
    }
  }
}

test "in each font, every page's words keep 10 mm from the sides" (seed: Seed, plan: Plan) {
  expect_margins_in_each_font(Puzzle.invent(seed, plan))
}

test "in each font, the longest seed's words keep 10 mm from the sides" {
  plan = each(telling_plans)
  puzzle = Puzzle { ..Puzzle.invent(Int.max_value(), plan), town: "Bramblehaven" }
  expect_margins_in_each_font(puzzle)
}

// The fewer the beams, the wider each is drawn on the key, and the less room is left beside it.
test "in each font, the widest label keeps 10 mm from the sides of a short chain's key" (
  seed: Seed,
  plan: Plan,
) {
  for beams in 2..=4 {
    var puzzle = Puzzle.invent(seed, Plan { ..plan, beams })
    for edit beam in puzzle.beams {
      beam = Beam { ..beam, letter: 'H', building: "Weaver's Loft" }
    }

    expect_margins_in_each_font(puzzle)
  }
}

test "no bar or word is painted over" (seed: Seed, plan: Plan) {
  for page in pages_of(Puzzle.invent(seed, plan), :letter) {
    expect_no_collisions(marks_of(page.svg))
  }
}

test "the longest seed's words stay apart, on their strips and out of the margins" {
  plan = each(telling_plans)
  for page in pages_of(Puzzle.invent(Int.max_value(), plan), :letter) {
    expect_no_collisions(marks_of(page.svg))
    marks = marks_of(page.svg)[1..].map(mark => mark.inked())  // The first is the paper.
    expect_inside_margins(marks, :letter)
    for strip in groups(marks, "strip") {
      expect strip.all(mark => mark.is_inside(strip[strip.size - 1]))  // The last is the cut.
    }
  }
}

test "the paper only changes the margins" (seed: Seed, plan: Plan) {
  puzzle = Puzzle.invent(seed, plan)
  on_letter = pages_of(puzzle, :letter)
  for at, page in pages_of(puzzle, :a4) {
    a4 = marks_of(page.svg)[1..]
    letter = marks_of(on_letter[at].svg)[1..]
    expect letter.size == a4.size
    for index, mark in a4 {
      other = letter[index]
      expect (other.words, other.colour) == (mark.words, mark.colour)

      // Letter paper is 17.6 mm narrower and 5.9 mm higher.
      moves = [
        other.left - mark.left,
        other.right - mark.right,
        other.top - mark.top,
        other.bottom - mark.bottom,
      ]
      expect moves.map(move => move.round()) == [-88.0, -88.0, 29.0, 29.0]
    }
  }
}
