// The sheets of strips that children cut out.
import markup
import ./forest { max_rings }
import ./page { Paper, body_bottom, content_width, document, ink, line, moved, rectangle, text }
import ./puzzle { Puzzle }
import ./rings { bars, leaf_colour, ring_numbers, slot, tallest_bar, wood_colour }
import ./strips { Strip }

const strips_per_sheet = 5
const first_strip_top = 140
const strip_gap = 24

// From the top, a strip has its title, its bars and its rings' numbers.
const title_band = 66
const baseline = title_band + tallest_bar + 8
const strip_height = baseline + 46

// The ends are wider than a slot, so that neither can be taken for a ring.
const end_width = 70

// The longest strip fits across a sheet, and a sheet's last strip ends above the footer.
claim 2 * end_width + max_rings * slot <= content_width
claim first_strip_top + strips_per_sheet * (strip_height + strip_gap) - strip_gap <= body_bottom

const bark_colour = "#4a3524"

// All that's printed on one strip. It has no Tree, so that a beam's years can't be drawn.
data Cutout { title: Text, date_line: Text, strip: Strip, colour: Text }

pub fn sheet_count(beams: Int) -> Int { (beams + 1).ceil_div(strips_per_sheet) }

// Returns an SVG file for each sheet.
pub fn draw(puzzle: Puzzle, paper: Paper) -> List<Text> {
  advice = "Cut along the dashed lines. Strips only match if they share at least {puzzle.chain.min_overlap} rings."
  var sheets = List<Text>()
  for group in cutouts(puzzle).chunks(strips_per_sheet) {
    var body = [text(0, 112, :body, advice)] + List<Html>()
    for row, cutout in group {
      body.push(
        moved(0, first_strip_top + row * (strip_height + strip_gap), draw_cutout(cutout, puzzle))
      )
    }

    footer = "{puzzle.label()} · Sheet {sheets.size + 1} of {sheet_count(puzzle.beams.size)} · Print every sheet at the same size."
    sheets.push(document(paper, "The timbers of {puzzle.town}", footer, body))
  }

  sheets
}

fn cutouts(puzzle: Puzzle) -> List<Cutout> {
  // The beams keep the order of their letters, and each has its own tree's rings.
  claim result.size == puzzle.beams.size + 1 and result[0].strip == puzzle.chain.trees[0].strip
  claim every i, beam in puzzle.beams {
    result[i + 1].title == beam.title()
      and result[i + 1].strip == puzzle.chain.trees[beam.link].strip
  }

  living = puzzle.chain.living_tree()
  first = Cutout {
    title: "The living oak",
    date_line: "Ring 0 grew in {living.last_year()}",
    strip: living.strip,
    colour: leaf_colour,
  }

  [first] + puzzle.beams.map(beam => Cutout {
    title: beam.title(),
    date_line: "Felled in __________",
    strip: puzzle.tree_of(beam).strip,
    colour: wood_colour,
  })
}

fn draw_cutout(cutout: Cutout, puzzle: Puzzle) -> Html {
  rings_width = cutout.strip.size() * slot
  width = rings_width + 2 * end_width
  parts = [
    moved(end_width, 0, slots(cutout.strip)),
    moved(end_width, baseline, bars(cutout.strip, _ => cutout.colour)),
    moved(end_width, baseline, ring_numbers(cutout.strip)),
    text(end_width, 54, :label, cutout.title),
    text(width / 2, 52, :small, puzzle.label(), :middle),
    text(end_width + rings_width, 54, :label, cutout.date_line, :end),
    rectangle(width - end_width + 8, 0, end_width - 8, strip_height, bark_colour),
    end_label(end_width / 2, "OLDEST RING", page.faint_ink),
    end_label(width - end_width / 2 + 4, "BARK", "white"),
  ]

  """
    <g class="strip">
    {Html.join(parts)}<rect width="{width}" height="{strip_height}" fill="none" stroke="{ink}" stroke-width="2" stroke-dasharray="14 10"/>
    </g>

    """
}

// The lines between the slots reach both edges, where they meet the next strip's.
fn slots(strip: Strip) -> Html {
  var parts = List<Html>()
  for edge in 0..=strip.size() {
    parts.push(line(edge * slot, 0, edge * slot, 16, page.faint_ink))
    parts.push(line(edge * slot, title_band, edge * slot, strip_height))
  }

  "<g class='slots'>\n{parts}</g>\n"
}

fn end_label(x: Int, words: Str, colour: Str) -> Html {
  """
    <text transform="translate({x + 10} {strip_height / 2}) rotate(-90)" font-size="28" letter-spacing="4" fill="{colour}" text-anchor="middle">{words}</text>

    """
}
