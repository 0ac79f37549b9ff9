// The sheets of strips that children cut out.
import markup
import ./chain { Tree }
import ./forest { max_rings }
import ./page {
  Paper, Style, body_bottom, content_width, document, ink, line, moved, rectangle, text,
}
import ./pieces { max_piece_rings }
import ./puzzle { Puzzle }
import ./rings { bars, leaf_colour, ring_numbers, slot, tallest_bar, wood_colour }
import ./strips { Strip }

const strips_per_sheet = 5
const first_strip_top = 140
const strip_gap = 24

// From the top, a strip has its title, its bars and its rings' numbers.
const title_band = 66
const top_line_baseline = 54
const baseline = title_band + tallest_bar + 8
const strip_height = baseline + 46

// Two lines of words take all the room above the bars, so the slots' lines keep further back.
const upper_line_baseline = 30
const lower_line_baseline = 65

// The ends are wider than a slot, so that neither can be taken for a ring.
const end_width = 70

// A tab is pale, over three slots wide and on the left, so that it's not taken for a ring or bark.
const tab_width = 150
const tab_colour = "#e4e4e4"

const join_clearance = 16

// The longest strip fits across a sheet, and a sheet's last strip ends above the footer.
claim 2 * end_width + max_rings * slot <= content_width
claim tab_width + max_piece_rings * slot + end_width <= content_width
claim first_strip_top + strips_per_sheet * (strip_height + strip_gap) - strip_gap <= body_bottom

const bark_colour = "#4a3524"

// How a strip ends on its left and on its right. A tab goes under the piece with that number.
type OldEnd = oldest_ring | tab(under: Int)

table YoungEnd | width: Int {
  bark         | end_width
  cut          | 0
}

// Whether the beams' lengths were left to chance, or given by --rings.
type Lengths = varied | set

// All that's printed on one strip. It has no Tree, so that a beam's years can't be drawn.
data Cutout {
  title: Text,
  date_line: Text,
  strip: Strip,
  colour: Text,
  newest_ring: Int = 0,  // The number of the ring on its right.
  old_end: OldEnd = :oldest_ring,
  young_end: YoungEnd = :bark,
}

fn Cutout.is_whole(self) -> Bool { @old_end == :oldest_ring and @young_end == :bark }

// Where the slots begin and end, from the strip's left edge.
fn Cutout.left(self) -> Int {
  match @old_end {
    :oldest_ring => end_width
    :tab(_) => tab_width
  }
}

fn Cutout.right(self) -> Int { @left() + @strip.size() * slot }

// How the title, the puzzle's label and the date are laid out above the bars.
type Layout = plain | fitted | two_lines

// A printed puzzle has to come out the same again, so no strip may be moved to another layout.
table layout_for(lengths: Lengths, is_whole: Bool, fits_one_line: Bool) -> Layout {
  // With 44 rings or more and a short title, the words have room at the ends and in the middle.
  :varied | true  | _     => :plain

  // A piece has a longer title, and as few as 33 rings. Its words may have to shrink a little.
  :varied | false | _     => :fitted

  // With --rings, a strip may be so short that shrunken words would be too small to read, and the
  // blank too small to write in. So nothing shrinks, and words that don't fit take a second line.
  :set    | _     | true  => :fitted
  :set    | _     | false => :two_lines
}

pub fn sheet_count(strips: Int) -> Int { strips.ceil_div(strips_per_sheet) }

// Returns an SVG file for each sheet.
pub fn draw(puzzle: Puzzle, paper: Paper) -> List<Text> {
  advice = "Cut along the dashed lines. Strips only match if they share at least {puzzle.chain.min_overlap} rings."
  lengths: Lengths = if puzzle.plan.beam_rings is none { :varied } else { :set }
  var sheets = List<Text>()
  strips = cutouts(puzzle)
  for group in strips.chunks(strips_per_sheet) {
    var body = [text(0, 112, :body, advice)] + List<Html>()
    for row, cutout in group {
      body.push(
        moved(
          0,
          first_strip_top + row * (strip_height + strip_gap),
          draw_cutout(cutout, puzzle.label(), lengths),
        )
      )
    }

    footer = "{puzzle.label()} · Sheet {sheets.size + 1} of {sheet_count(strips.size)} · Print every sheet at the same size."
    sheets.push(document(paper, "The timbers of {puzzle.town}", footer, body))
  }

  sheets
}

fn cutouts(puzzle: Puzzle) -> List<Cutout> {
  // The oak comes first, whole or in its pieces.
  spec oak_strips = max(puzzle.chain.pieces.size, 1)
  claim result.size == oak_strips + puzzle.beams.size
  claim if puzzle.chain.pieces.is_empty() { result[0].strip == puzzle.chain.trees[0].strip }
  claim every i, piece in puzzle.chain.pieces { result[i].strip == piece.strip }

  // Ring numbers start from 0 at the bark, and run on from each piece to the next.
  claim result[0].newest_ring == 0
  claim every i in 1..puzzle.chain.pieces.size {
    result[i].newest_ring == result[i - 1].newest_ring + result[i - 1].strip.widths.size
  }

  // The beams keep the order of their letters, and each has its own tree's rings.
  claim every i, beam in puzzle.beams {
    result[oak_strips + i].title == beam.title()
      and result[oak_strips + i].strip == puzzle.chain.trees[beam.link].strip
  }

  oak_cutouts(puzzle.chain.living_tree(), puzzle.chain.pieces) + puzzle.beams.map(beam => Cutout {
    title: beam.title(),
    date_line: "Felled in __________",
    strip: puzzle.tree_of(beam).strip,
    colour: wood_colour,
  })
}

fn oak_cutouts(oak: Tree, pieces: [Tree]) -> List<Cutout> {
  date_line = "Ring 0 grew in {oak.last_year()}"
  if pieces.is_empty() {
    return [Cutout { title: "The living oak", date_line, strip: oak.strip, colour: leaf_colour }]
  }

  List.filled_by(pieces.size, at => Cutout {
    title: "The living oak, piece {at + 1} of {pieces.size}",
    date_line,
    strip: pieces[at].strip,
    colour: leaf_colour,
    newest_ring: oak.last_year() - pieces[at].last_year(),
    old_end: if at + 1 < pieces.size { :tab(under: at + 2) } else { :oldest_ring },
    young_end: if at == 0 { :bark } else { :cut },
  })
}

fn draw_cutout(cutout: Cutout, label: Str, lengths: Lengths) -> Html {
  fits_one_line = room_for_line(cutout, label) <= room_between_joins(cutout)
  layout = layout_for(lengths, cutout.is_whole(), fits_one_line)
  parts = [
    moved(cutout.left(), 0, slots(cutout.strip, layout)),
    moved(cutout.left(), baseline, bars(cutout.strip, _ => cutout.colour)),
    moved(cutout.left(), baseline, ring_numbers(cutout.strip, cutout.newest_ring)),
    match layout {
      :plain => plain_top_line(cutout, label)
      :fitted => fitted_top_line(cutout, label)
      :two_lines => two_top_lines(cutout, label)
    },
    ends(cutout),
  ]

  width = cutout.right() + cutout.young_end.width
  """
    <g class="strip">
    {parts}<rect width="{width}" height="{strip_height}" fill="none" stroke="{ink}" stroke-width="2" stroke-dasharray="14 10"/>
    </g>

    """
}

fn plain_top_line(cutout: Cutout, label: Str) -> Html {
  Html.join([
    text(cutout.left(), top_line_baseline, :label, cutout.title),
    text((cutout.left() + cutout.right()) / 2, top_line_baseline - 2, :small, label, :middle),
    text(cutout.right(), top_line_baseline, :label, cutout.date_line, :end),
  ])
}

// The words are spaced by their lengths, kept back from any joins, and made smaller if they still
// need more room.
fn fitted_top_line(cutout: Cutout, label: Str) -> Html {
  room = room_between_joins(cutout)
  title_length = room_for(cutout.title, :label)
  date_length = room_for(cutout.date_line, :label)
  length = max(room, room_for_line(cutout, label))
  words = Html.join([
    text(0, 0, :label, cutout.title),
    text((title_length + length - date_length) / 2, -2, :small, label, :middle),
    text(length, 0, :label, cutout.date_line, :end),
  ])

  scale = (F64(room) / F64(length)).to_fixed(5)
  """
    <g transform="translate({cutout.left() + join_clearance} {top_line_baseline}) scale({scale} {scale})">
    {words}</g>

    """
}

// Even the longest label ends before the shortest strip's blank, so a child can write above that.
fn two_top_lines(cutout: Cutout, label: Str) -> Html {
  Html.join([
    text(cutout.left() + join_clearance, lower_line_baseline, :tight_label, cutout.title),
    text(cutout.left() + join_clearance, upper_line_baseline, :tight_small, label),
    text(cutout.right() - join_clearance, lower_line_baseline, :label, cutout.date_line, :end),
  ])
}

fn room_between_joins(cutout: Cutout) -> Int { cutout.right() - cutout.left() - 2 * join_clearance }

fn room_for_line(cutout: Cutout, label: Str) -> Int {
  room_for(cutout.title, :label) + room_for(label, :small) + room_for(cutout.date_line, :label)
}

// This leaves a gap after the words, even in a wide font.
fn room_for(words: Str, style: Style) -> Int { (words.char_count() + 1) * style.size * 6 / 10 }

// Draws what's outside the slots. The order of the parts doesn't show, but test/run.sh pins it.
fn ends(cutout: Cutout) -> Html {
  old_end = match cutout.old_end {
    :oldest_ring => end_label(end_width / 2, "OLDEST RING", page.faint_ink)
    :tab(under) => tab(under)
  }

  match cutout.young_end {
    :cut => old_end
    :bark => Html.join([
      rectangle(cutout.right() + 8, 0, end_width - 8, strip_height, bark_colour),
      old_end,
      end_label(cutout.right() + end_width / 2 + 4, "BARK", "white"),
    ])
  }
}

// The next piece's cut end covers the tab, right up to the line.
fn tab(under: Int) -> Html {
  parts = [
    rectangle(0, 0, tab_width, strip_height, tab_colour),
    line(tab_width, 0, tab_width, strip_height, ink),
    end_label(tab_width / 2 - 22, "TAPE THIS TAB", ink),
    end_label(tab_width / 2 + 22, "UNDER PIECE {under}", ink),
  ]

  "<g class='tab'>\n{parts}</g>\n"
}

// The lines between the slots reach both edges, where they meet the next strip's.
fn slots(strip: Strip, layout: Layout) -> Html {
  (gap_top, gap_bottom) = match layout {
    :plain | :fitted => (16, title_band)
    :two_lines => (8, baseline - tallest_bar)
  }

  var parts = List<Html>()
  for edge in 0..=strip.size() {
    parts.push(line(edge * slot, 0, edge * slot, gap_top, page.faint_ink))
    parts.push(line(edge * slot, gap_bottom, edge * slot, strip_height))
  }

  "<g class='slots'>\n{parts}</g>\n"
}

fn end_label(x: Int, words: Str, colour: Str) -> Html {
  """
    <text transform="translate({x + 10} {strip_height / 2}) rotate(-90)" font-size="28" letter-spacing="4" fill="{colour}" text-anchor="middle">{words}</text>

    """
}
