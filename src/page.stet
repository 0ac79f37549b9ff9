// What all the printed pages share. Lengths are in tenths of a millimetre.
import markup

// Pages are in landscape.
pub table Paper | width: Int | height: Int {
  a4            | 2970       | 2100
  letter        | 2794       | 2159
}

// The area that's drawn on.
pub const content_width = 2590
pub const content_height = 1900

// The footer is below this.
pub const body_bottom = content_height - 40

// On any paper, there's room for that area and a margin of 10 mm all round.
claim every paper: Paper {
  content_width + 2 * 100 <= paper.width and body_bottom < content_height <= paper.height - 2 * 100
}

pub const ink = "#33261c"
pub const faint_ink = "#6f6257"
pub const rule_colour = "#cfc4b4"

pub table Style | size: Int | weight: Str | colour: Str {
  title         | 72        | "bold"      | ink
  heading       | 44        | "bold"      | ink
  label         | 36        | "bold"      | ink
  body          | 36        | "normal"    | ink
  tight_label   | 32        | "bold"      | ink
  small_label   | 27        | "bold"      | ink
  small         | 27        | "normal"    | faint_ink
  tight_small   | 25        | "normal"    | faint_ink
}

pub type Anchor = start | middle | end

// `y` is the text's baseline.
pub fn text(x: Int, y: Int, style: Style, words: Str, anchor: Anchor = :start) -> Html {
  """
    <text x="{x}" y="{y}" font-size="{style.size}" font-weight="{style.weight}" fill="{style.colour}" text-anchor="{anchor.name}">{words}</text>

    """
}

pub fn line(x1: Int, y1: Int, x2: Int, y2: Int, colour: Str = rule_colour) -> Html {
  "<line x1='{x1}' y1='{y1}' x2='{x2}' y2='{y2}' stroke='{colour}' stroke-width='2'/>\n"
}

pub fn rectangle(x: Int, y: Int, width: Int, height: Int, colour: Str) -> Html {
  "<rect x='{x}' y='{y}' width='{width}' height='{height}' fill='{colour}'/>\n"
}

pub fn moved(x: Int, y: Int, drawing: Html) -> Html {
  "<g transform='translate({x} {y})'>\n{drawing}</g>\n"
}

// Returns an SVG file that prints at its true size. `body` goes below the title, from y = 100.
pub fn document(paper: Paper, title: Str, footer: Str, body: [Html]) -> Text {
  content = Html.join([
    text(0, 60, :title, title),
    Html.join(body),
    text(0, content_height - 8, :small, footer),
  ])

  left = (paper.width - content_width) / 2
  top = (paper.height - content_height) / 2
  svg: Html = """
    <svg xmlns="http://www.w3.org/2000/svg" width="{millimetres(paper.width)}mm" height="{millimetres(paper.height)}mm" viewBox="0 0 {paper.width} {paper.height}" font-family="Helvetica, Arial, sans-serif">
    <title>{title}</title>
    {print_setup(paper)}
    {rectangle(0, 0, paper.width, paper.height, "white")}{moved(left, top, content)}</svg>

    """

  svg.xml()
}

// Without this, a browser prints in portrait, and with margins of its own.
fn print_setup(paper: Paper) -> Html {
  match paper {
    :a4 => "<style>@page \{ size: A4 landscape; margin: 0 }</style>"
    :letter => "<style>@page \{ size: letter landscape; margin: 0 }</style>"
  }
}

fn millimetres(length: Int) -> F64 { F64(length) / 10.0 }
