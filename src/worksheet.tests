import ./chain { Chain, Tree }
import ./forest { MinOverlap, Plan }
import ./printed { groups, marks_of, text_starting, words_of }
import ./puzzle { Beam }
import ./samples { sketched_ancient_puzzle, telling_plans }
import ./strips { compare, shared_rings }

test "the example obeys the instructions, whatever the overlap" {
  min_overlap: MinOverlap = each(8..=20)
  (dated, beam) = example_strips(min_overlap)
  expect compare(dated, beam, -example_lead) == :matching
  expect shared_rings(dated, beam, -example_lead) == min_overlap
  expect dated.ring_number(beam.size() - 1 - example_lead) == example_tail
}

test "the example's beam fits in only one place, like a real one" {
  min_overlap: MinOverlap = each(8..=20)
  (dated, beam) = example_strips(min_overlap)
  trees: List<Tree> = [
    Tree { first_year: 1000 + example_lead, strip: dated },
    Tree { first_year: 1000, strip: beam },
  ]
  expect Chain.checked(trees, min_overlap) is not none
}

fn worksheet_for(min_overlap: MinOverlap) -> Text {
  draw(Puzzle.invent(1, Plan { beams: 2, min_overlap, sample_year: 2026 }), :a4)
}

// Returns all the page's words as one line, without the steps' indents.
fn prose_of(svg: Str) -> Text { words_of(marks_of(svg)).join(" ").replace("\u{a0}", "") }

test "following the instructions on the printed example gives its printed answer" {
  min_overlap: MinOverlap = each(8..=20)
  worksheet = worksheet_for(min_overlap)
  marks = marks_of(worksheet)
  [upper, lower] = groups(marks, "rings") else panic("the example has two strips")
  [upper_numbers, lower_numbers] = groups(marks, "numbers") else panic("both have numbers")
  expect lower.all(bar => bar.top > upper_numbers[0].bottom)

  // Step 3: the shaded rings are the ones that overlap, and they're in the same proportion.
  shade = marks.first_where(mark => mark.colour == overlap_colour) else panic("it's shaded")
  above = upper.filter(bar => bar.is_inside(shade))
  below = lower.filter(bar => bar.is_inside(shade))
  expect above.size == min_overlap and above.map(bar => bar.left) == below.map(bar => bar.left)
  expect upper.count(bar => lower.any(other => other.left == bar.left)) == min_overlap
  for ring, bar in above { expect 1.45 < bar.height() / below[ring].height() < 1.55 }
  expect words_of(marks).has("These {min_overlap} rings match.")

  // Step 4: read the number of the ring above the beam's ring 0, and subtract it.
  bark = text_starting(lower_numbers, "0").middle()
  expect lower[lower.size - 1].left < bark < lower[lower.size - 1].right
  number = upper_numbers.first_where(mark => mark.middle() == bark) else panic("a ring is above")
  ring = number.words.to_int() else panic("it's a number")
  expect ring == upper.count(bar => bar.left > bark)
  expect prose_of(worksheet).contains(
    "Say that the upper strip's ring 0 grew in 1500. The beam's ring 0 is under ring {ring}, so its tree was felled in 1500 − {ring} = {1500 - ring}."
  )
}

// test/solve.py and the claims on `Chain.ring_above_bark` take these to be the method, so a change
// in their meaning has to be made there too.
test "the instructions give the method that's known to find the key's years" {
  said = prose_of(worksheet_for(12))
  expect said.contains(
    each(
      "wide in a wet year, narrow in a dry one",
      "the taller the bar, the wider the ring",
      "keep their bark on the right. Start with the living oak.",
      "Slide a beam's bark end along under the oak's oldest rings",
      "at least 12 rings overlap, and all of them match: wide with wide, narrow with narrow.",
      "Read the number of the ring above the beam's ring 0. Subtract it from the year of the upper strip's ring 0.",
      "Now find the beam that fits under this one",
    )
  )
}

test "every step about matching has the puzzle's own minimum, and says why to count" (
  seed: u32,
  plan: Plan,
) {
  said = prose_of(draw(Puzzle.invent(seed, plan), :a4))
  expect said.contains(
    "3. Look for a place where at least {plan.min_overlap} rings overlap, and all of them match: wide with wide, narrow with narrow. If there isn't one, try another beam. Count them: a match of fewer than {plan.min_overlap} rings can be luck. 4. Read"
  )
}

test "the left column's lines are full size and 5 mm apart, with 10 mm before a heading" {
  marks = marks_of(draw(Puzzle.invent(1, each(telling_plans)), :a4))
  title = text_starting(marks, "The lost town")
  column = marks.filter(mark => mark.shape == :text and mark.left == title.left)
  [.., last_line, footer] = column else panic("it has words")
  expect footer.bottom - last_line.bottom >= 70.0
  for at in 2..column.size - 1 {  // The title and the first heading have nothing above them.
    is_heading = column[at].font_size == 44.0
    expect is_heading or column[at].font_size == 36.0
    expect column[at].bottom - column[at - 1].bottom >= if is_heading { 100.0 } else { 50.0 }
  }
}

test "only with an ancient oak, the children tape it first, and say how long ago the town was lost" {
  ancient = prose_of(draw(sketched_ancient_puzzle(), :a4))
  usual = prose_of(worksheet_for(10))
  words = each(
    "a sample from an ancient living oak",
    "1. Cut out the strips. Tape the oak together first: each tab goes under the piece that it names.",
    "Keep all the bark on the right, and start at the oak's oldest end. 2. Slide a beam's bark end",
    "The last building went up _______ years before the oak's ring 0.",
  )
  expect ancient.contains(words) and not usual.contains(words)
}

test "the worksheet states the overlap, and has a row for each beam" (seed: u32, plan: Plan) {
  puzzle = Puzzle.invent(seed, plan)
  worksheet = draw(puzzle, :a4)
  expect worksheet.contains("at least {plan.min_overlap} rings overlap")
  for beam in puzzle.beams { expect worksheet.count(">{beam.letter}: the ") == 1 }

  words = words_of(marks_of(worksheet))
  expect words.filter(row => row.contains(": the "))
    == puzzle.beams.map(beam => "{beam.letter}: the {beam.building}")
  expect words.any(row => row.contains("found {plan.beams} oak beams"))
}

test "nothing on the worksheet depends on the years" (seed: u32, plan: Plan) {
  expect draw(Puzzle.invent(seed, plan), :a4)
    == draw(Puzzle.invent(seed, Plan { ..plan, sample_year: 1777 }), :a4)
}

test "nothing on the worksheet depends on the chain, or on which beam is where" (
  seed: u32,
  other_seed: u32,
  plan: Plan,
) {
  puzzle = Puzzle.invent(seed, plan)
  other = Puzzle.invent(other_seed, plan)
  beams = List.filled_by(plan.beams, i => Beam { ..puzzle.beams[i], link: other.beams[i].link })
  expect draw(Puzzle { ..puzzle, chain: other.chain, beams }, :a4) == draw(puzzle, :a4)
}
