// The teacher's page: the whole chain along a line of years, with each tree's felling year.
import markup
import ./chain { Tree, shared_years }
import ./page { Anchor, Paper, content_width, document, line, moved, rectangle, text }
import ./puzzle { Puzzle }
import ./rings { bars, overlap_colour, slot, tallest_bar }
import ./strips { Kind }

const summary_baseline = 116
const summary_line_height = 46

// These two are below the summary's last baseline.
const legend_drop = 32
const chart_drop = 154

const chart_bottom = 1800
const max_row_height = 260

// A short chain is drawn no wider than this for each year.
const max_year_width = 20

// The widest label is "Beam H: the Weaver's Loft, felled 1897", which is 797 long in DejaVu Sans.
const label_width = 810
const label_gap = 20

// A year's label is centred on its line, so half of one can stick out at each end of the timeline.
const year_label_width = 70
const max_timeline_width = content_width - year_label_width

// The break at the end of an ancient oak's piece stands in that same room.
const break_width = 32
claim 2 * break_width <= year_label_width

table colour_of(kind: Kind) -> Text {
  :wide     => "#1f5f8b"
  :middling => "#9a9186"
  :narrow   => "#c4501b"
}

// Only an ancient oak's oldest piece is drawn, so that the joins stay large enough to check.
fn drawn_part(puzzle: Puzzle, link: Size) -> read Tree {
  if link == 0 and puzzle.chain.pieces.last() is some(oldest) {
    oldest
  } else {
    puzzle.chain.trees[link]
  }
}

// Where the years go across the page.
data Timeline { first_year: Int, years: Int, width: Int }

fn Timeline.new(puzzle: Puzzle) -> Timeline {
  claim result.has_room_for_labels(puzzle)

  first_year =
    puzzle.chain.trees.map(tree => Int(tree.first_year)).min() else panic("a chain has trees")
  years = drawn_part(puzzle, 0).last_year() - first_year + 1
  var timeline = Timeline {
    first_year,
    years,
    width: min(max_timeline_width, years * max_year_width),
  }

  // A long tree in the middle of a short chain can leave too little room on both sides.
  while not timeline.has_room_for_labels(puzzle) { timeline.width -= 1 }
  timeline
}

// The left edge of a year's slot.
fn Timeline.x(self, year: Int) -> Int {
  (content_width - @width) / 2 + (year - @first_year) * @width / @years
}

fn Timeline.left_edge(self, tree: Tree) -> Int { @x(tree.first_year) }
fn Timeline.right_edge(self, tree: Tree) -> Int { @x(tree.last_year() + 1) }

// Where a tree's labels are written, and how long they can be before they reach the margin.
data LabelPlace { x: Int, anchor: Anchor, room: Int }

// Labels go beside their tree, on the side that has more room.
fn Timeline.label_place(self, tree: Tree) -> LabelPlace {
  left = @left_edge(tree) - label_gap
  right = @right_edge(tree) + label_gap
  if left > content_width - right {
    LabelPlace { x: left, anchor: :end, room: left }
  } else {
    LabelPlace { x: right, anchor: :start, room: content_width - right }
  }
}

fn Timeline.has_room_for_labels(self, puzzle: Puzzle) -> Bool {
  every link in 0..puzzle.chain.trees.size {
    @label_place(drawn_part(puzzle, link)).room >= label_width
  }
}

pub fn draw(puzzle: Puzzle, paper: Paper) -> Text {
  trees = puzzle.chain.trees
  timeline = Timeline(puzzle)
  answers = summary(puzzle)
  var body = List.filled_by(
    answers.size,
    row => text(0, summary_baseline + row * summary_line_height, :body, answers[row]),
  )
  summary_bottom = summary_baseline + (answers.size - 1) * summary_line_height
  body.push(legend(summary_bottom + legend_drop))

  chart_top = summary_bottom + chart_drop
  row_height = min(max_row_height, (chart_bottom - chart_top) / trees.size)
  for link in 1..trees.size {
    left = timeline.left_edge(trees[link - 1])
    right = timeline.right_edge(trees[link])
    top = chart_top + (link - 1) * row_height + row_height / 10
    body.push(rectangle(left, top, right - left, 2 * row_height - row_height / 10, overlap_colour))
  }

  body.push(axis(timeline, chart_top, chart_top + trees.size * row_height))
  for link in 0..trees.size {
    tree = drawn_part(puzzle, link)
    var parts: List<Html> = [draw_tree(tree, timeline, row_height), labels(puzzle, link, timeline)]
    if tree.last_year() < trees[link].last_year() {
      parts.push(break_mark(timeline.right_edge(tree), row_height))
    }

    body.push(moved(0, chart_top + (link + 1) * row_height, "<g class='link'>\n{parts}</g>\n"))
  }

  document(
    paper,
    "Key to the timbers of {puzzle.town}",
    "{puzzle.label()} · To make it again: {puzzle.remake_options()}",
    body,
  )
}

fn summary(puzzle: Puzzle) -> List<Text> {
  oldest = puzzle.chain.trees.size - 1
  founded = puzzle.chain.trees[oldest].last_year()
  last_built = puzzle.chain.trees[1].last_year()
  town = "The town began in {founded} with the {puzzle.beam_at(oldest).building}. Its last building was the {puzzle.beam_at(1).building}, {last_built - founded} years later."
  if not puzzle.chain.has_ancient_oak() { return [town] }
  [
    town,
    "The last building went up {puzzle.chain.ring_above_bark(1)} years before the oak's ring 0.",
  ]
}

fn legend(top: Int) -> Html {
  entries: List<(Text, Text)> = [
    (colour_of(:wide), "Wide ring: a wet year"),
    (colour_of(:middling), "Middling ring"),
    (colour_of(:narrow), "Narrow ring: a dry year"),
    (overlap_colour, "Years that two strips share"),
  ]

  var parts = List<Html>(), x = 0
  for (colour, meaning) in entries {
    parts.push(rectangle(x, top, 28, 28, colour))
    parts.push(text(x + 40, top + 24, :small, meaning))
    x += 100 + 13 * meaning.size
  }

  Html.join(parts)
}

table years_between_lines(years_drawn: Int) -> Int {
  0..=49    => 5
  50..=150  => 10
  151..=320 => 20
  else      => 50
}

// Each line runs through the middle of its year's slot.
fn axis(timeline: Timeline, top: Int, bottom: Int) -> Html {
  step = years_between_lines(timeline.years)
  var parts = List<Html>()
  for year in timeline.first_year.round_up(step)..timeline.first_year + timeline.years by step {
    x = (timeline.x(year) + timeline.x(year + 1)) / 2
    parts.push(line(x, top - 14, x, bottom + 14, "#e6dfd3"))
    parts.push(text(x, top - 24, :small, "{year}", :middle))
    parts.push(text(x, bottom + 44, :small, "{year}", :middle))
  }

  "<g class='axis'>\n{parts}</g>\n"
}

// Shrinks the strip's own bars to the timeline. They stand on y = 0.
fn draw_tree(tree: Tree, timeline: Timeline, row_height: Int) -> Html {
  across = F64(timeline.width) / F64(timeline.years * slot)
  up = 0.8 * F64(row_height) / F64(tallest_bar)
  left = timeline.left_edge(tree)
  right = timeline.right_edge(tree)
  """
    <g transform="translate({left} 0) scale({across.to_fixed(5)} {up.to_fixed(5)})">
    {bars(tree.strip, kind => colour_of(kind))}</g>
    {line(left, 0, right, 0, page.ink)}
    """
}

// Two zigzags, as tall as the tallest bar could be, show that a tree goes on past `x`.
fn break_mark(x: Int, row_height: Int) -> Html {
  strokes = 6
  rise = row_height * 8 / 10 / strokes
  swing = break_width / 2 - 4
  var parts = List<Html>()
  for left in [x + 6, x + break_width - swing] {
    for stroke in 0..strokes {
      (from, to) = if stroke % 2 == 0 { (left, left + swing) } else { (left + swing, left) }
      parts.push(line(from, -stroke * rise, to, -(stroke + 1) * rise, page.ink))
    }
  }

  "<g class='break'>\n{parts}</g>\n"
}

fn labels(puzzle: Puzzle, link: Size, timeline: Timeline) -> Html {
  place = timeline.label_place(drawn_part(puzzle, link))
  (upper, lower) = if link == 0 and puzzle.chain.has_ancient_oak() {
    ancient_oak_notes(puzzle)
  } else {
    (how_it_was_dated(puzzle, link), extent(puzzle, link))
  }

  Html.join([
    text(place.x, -70, :label, headline(puzzle, link), place.anchor),
    text(place.x, -35, :small, upper, place.anchor),
    text(place.x, -3, :small, lower, place.anchor),
  ])
}

// Says what's drawn, and what isn't.
fn ancient_oak_notes(puzzle: Puzzle) -> (Text, Text) {
  oak = puzzle.chain.living_tree()
  piece = drawn_part(puzzle, 0)
  count = puzzle.chain.pieces.size
  (
    "Piece {count} of {count}: its oldest {piece.strip.size()} rings, from {piece.first_year}",
    "After the break, {oak.strip.size() - piece.strip.size()} more rings follow, up to {oak.last_year()}",
  )
}

fn headline(puzzle: Puzzle, link: Size) -> Text {
  year = puzzle.chain.trees[link].last_year()
  if link == 0 {
    "The living oak, sampled {year}"
  } else {
    "{puzzle.beam_at(link).title()}, felled {year}"
  }
}

fn how_it_was_dated(puzzle: Puzzle, link: Size) -> Text {
  if link == 0 { return "Still standing" }
  younger_year = puzzle.chain.trees[link - 1].last_year()
  ring = puzzle.chain.ring_above_bark(link)
  younger = if link == 1 { "the oak" } else { "beam {puzzle.beam_at(link - 1).letter}" }
  "Under ring {ring} of {younger}: {younger_year} − {ring} = {younger_year - ring}"
}

fn extent(puzzle: Puzzle, link: Size) -> Text {
  tree = puzzle.chain.trees[link]
  span = "{tree.strip.size()} rings from {tree.first_year}"
  if link == 0 {
    span
  } else {
    "{span}, with an overlap of {shared_years(puzzle.chain.trees[link - 1], tree)}"
  }
}
