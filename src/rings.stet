// Draws rings as bars. Every page draws them through here, so they look alike on all of them.
import markup
import ./page { Style, text }
import ./strips { Kind, Strip, Width }

// Every ring gets a slot this wide, whatever its own width, so that strips line up year for year.
pub const slot = 45

const bar_inset = 6
const number_baseline = 33

// A bar is ten times as tall as its ring is wide, since a Width is in hundredths of a millimetre.
pub const tallest_bar = 200

pub const wood_colour = "#8a5a2b"
pub const leaf_colour = "#3f7040"
pub const overlap_colour = "#f6e7b4"

// Draws the bars side by side from x = 0, standing on y = 0.
pub fn bars(strip: Strip, colour_of: fn(Kind) -> Text) -> Html {
  drawn = List.filled_by(
    strip.size(),
    ring => bar(ring, strip.widths[ring], colour_of(strip.kinds[ring])),
  )
  "<g class='rings'>\n{drawn}</g>\n"
}

fn bar(ring: Size, width: Width, colour: Str) -> Html {
  "<rect x='{ring * slot + bar_inset}' y='{-width}' width='{slot - 2 * bar_inset}' height='{width}' fill='{colour}'/>\n"
}

// Writes each ring's number under its bar. On a piece of a longer strip, they run on from `newest`.
pub fn ring_numbers(strip: Strip, newest: Int = 0) -> Html {
  var numbers = List<Html>()
  for ring in 0..strip.size() {
    number = newest + strip.ring_number(ring)
    style: Style = if number % 5 == 0 { :small_label } else { :small }
    numbers.push(number_in_slot(ring * slot + slot / 2, style, number))
  }

  "<g class='numbers'>\n{numbers}</g>\n"
}

// Three digits would fill a slot, so they're narrowed to a set width, whatever the font. They're a
// little smaller too, for a viewer that can't do that.
fn number_in_slot(x: Int, style: Style, number: Int) -> Html {
  if number < 100 { return text(x, number_baseline, style, "{number}", :middle) }
  """
    <text x="{x}" y="{number_baseline}" font-size="25" font-weight="{style.weight}" fill="{style.colour}" text-anchor="middle" textLength="35" lengthAdjust="spacingAndGlyphs">{number}</text>

    """
}
