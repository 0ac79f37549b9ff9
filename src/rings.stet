// Draws rings as bars. Every page draws them through here, so they look alike on all of them.
import markup
import ./page { Style, text }
import ./strips { Kind, Strip, Width }

// Every ring gets a slot this wide, whatever its own width, so that strips line up year for year.
pub const slot = 45

const bar_inset = 6

// A bar is ten times as tall as its ring is wide, since a Width is in hundredths of a millimetre.
pub const tallest_bar = 200

pub const wood_colour = "#8a5a2b"
pub const leaf_colour = "#3f7040"
pub const overlap_colour = "#f6e7b4"

// Draws the bars side by side from x = 0, standing on y = 0.
pub fn bars(strip: Strip, colour_of: fn(Kind) -> Text) -> Html {
  drawn = List.filled_by(
    strip.size(),
    ring => bar(ring, strip.widths[ring], colour_of(strip.kinds[ring])),
  )
  "<g class='rings'>\n{drawn}</g>\n"
}

fn bar(ring: Size, width: Width, colour: Str) -> Html {
  "<rect x='{ring * slot + bar_inset}' y='{-width}' width='{slot - 2 * bar_inset}' height='{width}' fill='{colour}'/>\n"
}

// Writes each ring's number under its bar.
pub fn ring_numbers(strip: Strip) -> Html {
  var numbers = List<Html>()
  for ring in 0..strip.size() {
    number = strip.ring_number(ring)
    style: Style = if number % 5 == 0 { :small_label } else { :small }
    numbers.push(text(ring * slot + slot / 2, 33, style, "{number}", :middle))
  }

  "<g class='numbers'>\n{numbers}</g>\n"
}
