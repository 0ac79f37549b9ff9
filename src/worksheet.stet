// The children's page: the story, how to match strips, and a table for their answers.
import markup
import ./page { Paper, content_width, document, line, moved, rectangle, text }
import ./puzzle { Puzzle }
import ./rings { bars, leaf_colour, overlap_colour, ring_numbers, slot, wood_colour }
import ./strips { Strip, Width }

const line_height = 50
const right_column = 1540

// The example's two strips are cut from these rings, with an overlap of exactly the minimum.
const example_widths: List<Width> = [
  58, 96, 24, 94, 28, 22, 98, 60, 92, 26, 57, 95, 97, 23, 61,
  27, 93, 59, 25, 96, 56, 94, 21, 29, 98, 60, 24, 95, 58,
]

const example_lead = 3  // How many rings the beam has before the overlap.
const example_tail = 6  // How many the dated strip has after it.
const example_year = 1500

pub fn draw(puzzle: Puzzle, paper: Paper) -> Text {
  min_overlap = puzzle.chain.min_overlap
  document(paper, "The lost town of {puzzle.town}", "{puzzle.label()} · Worksheet", [
    text(content_width, 60, :body, "Name: ____________________________", :end),
    moved(0, 150, story(puzzle)),
    moved(0, 410, section("Reading the rings", [
      "A tree grows one ring a year: wide in a wet year, narrow in a dry one, or middling.",
      "Each bar on a strip is one ring, and the taller the bar, the wider the ring.",
      "Some trees grow faster than others, so match the pattern and not the heights.",
    ])),
    moved(0, 670, section("Dating a beam", steps(puzzle))),
    moved(0, 1280, example(min_overlap)),
    moved(right_column, 150, answer_table(puzzle)),
    moved(right_column, 1500, questions(puzzle)),
  ])
}

fn section(heading: Str, lines: [Text]) -> Html {
  var parts: List<Html> = [text(0, 0, :heading, heading)]
  for index, words in lines {
    parts.push(text(0, 10 + (index + 1) * line_height, :body, words))
  }

  Html.join(parts)
}

fn story(puzzle: Puzzle) -> Html {
  oak = if puzzle.chain.has_ancient_oak() { "an ancient living oak" } else { "a living oak" }
  section("The dig", [
    "Drifting sand buried {puzzle.town}, and nobody remembers when it was built.",
    "Diggers have found {puzzle.beams.size} oak beams, each from a different building, and have",
    "taken a sample from {oak} nearby. Can you date the town?",
  ])
}

// Lines up the rest of a step under its first words, past the "1. ". These are no-break spaces,
// since SVG drops ordinary ones from the start of a text.
const indent = "\u{a0}\u{a0}\u{a0}\u{a0}"

fn steps(puzzle: Puzzle) -> List<Text> {
  getting_ready: List<Text> = if puzzle.chain.has_ancient_oak() {
    [
      "1. Cut out the strips. Tape the oak together first: each tab goes under the piece",
      "{indent}that it names. Keep all the bark on the right, and start at the oak's oldest end.",
    ]
  } else {
    ["1. Cut out the strips, and keep their bark on the right. Start with the living oak."]
  }

  getting_ready + [
    "2. Slide a beam's bark end along under the oak's oldest rings, a ring at a time.",
    "3. Look for a place where at least {puzzle.chain.min_overlap} rings overlap, and all of them match: wide",
    "{indent}with wide, narrow with narrow. If there isn't one, try another beam.",
    "{indent}Count them: a match of fewer than {puzzle.chain.min_overlap} rings can be luck.",
    "4. Read the number of the ring above the beam's ring 0. Subtract it from the",
    "{indent}year of the upper strip's ring 0. That's when the beam's tree was felled!",
    "5. Tape the strips together. Now find the beam that fits under this one, and go on",
    "{indent}until they're all in one chain. Each beam fits in only one place.",
  ]
}

// Returns a dated strip, and a slower tree's that fits under it.
fn example_strips(min_overlap: Int) -> (Strip, Strip) {
  overlap_end = example_lead + min_overlap
  dated: List<Width> =
    example_widths[example_lead..overlap_end + example_tail].map(width => width * 3 / 2)
  (Strip(dated), Strip(copy example_widths[..overlap_end]))
}

fn example(min_overlap: Int) -> Html {
  (dated, beam) = example_strips(min_overlap)
  overlap_left = example_lead * slot
  overlap_right = beam.size() * slot
  Html.join([
    text(0, 0, :heading, "An example"),
    rectangle(overlap_left, 40, overlap_right - overlap_left, 390, overlap_colour),
    moved(overlap_left, 210, Html.join([bars(dated, _ => leaf_colour), ring_numbers(dated)])),
    moved(0, 385, Html.join([bars(beam, _ => wood_colour), ring_numbers(beam)])),
    text(overlap_right + 20, 340, :small, "These {min_overlap} rings match."),
    text(
      0,
      490,
      :body,
      "Say that the upper strip's ring 0 grew in {example_year}. The beam's ring 0 is under",
    ),
    text(
      0,
      490 + line_height,
      :body,
      "ring {example_tail}, so its tree was felled in {example_year} − {example_tail} = {example_year - example_tail}.",
    ),
  ])
}

fn answer_table(puzzle: Puzzle) -> Html {
  width = content_width - right_column
  top = 30
  rows_top = top + 60
  row_height = min(190, 1140 / puzzle.beams.size)
  bottom = rows_top + puzzle.beams.size * row_height
  var parts: List<Html> = [
    text(0, 0, :heading, "What we found"),
    rectangle(0, top, width, rows_top - top, overlap_colour),
  ]

  for (x, heading) in [(0, "Beam"), (500, "Fits under"), (680, "At ring"), (850, "Felled in")] {
    parts.push(text(x + 16, rows_top - 20, :small_label, heading))
    parts.push(line(x, top, x, bottom, page.faint_ink))
  }

  parts.push(line(width, top, width, bottom, page.faint_ink))
  parts.push(line(0, top, width, top, page.faint_ink))
  parts.push(line(0, bottom, width, bottom, page.faint_ink))
  for row, beam in puzzle.beams {
    y = rows_top + row * row_height
    parts.push(line(0, y, width, y, page.faint_ink))
    parts.push(text(16, y + row_height / 2 + 12, :body, "{beam.letter}: the {beam.building}"))
  }

  Html.join(parts)
}

fn questions(puzzle: Puzzle) -> Html {
  var lines: List<Text> = [
    "Each building went up in the year its tree was felled.",
    "The town began in _______ with the _______________.",
    "Its last building was the _______________,",
  ]

  if puzzle.chain.has_ancient_oak() {
    lines.push("_______ years later. The last building went up")
    lines.push("_______ years before the oak's ring 0.")
  } else {
    lines.push("_______ years later.")
  }

  // An extra line has to end above the footer.
  spacing = if puzzle.chain.has_ancient_oak() { 70 } else { 80 }
  var parts: List<Html> = [text(0, 0, :heading, "The story of {puzzle.town}")]
  for index, words in lines { parts.push(text(0, 60 + index * spacing, :body, words)) }
  Html.join(parts)
}
