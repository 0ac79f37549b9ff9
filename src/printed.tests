// Reads an SVG page back as the marks that a printer would put on the paper. It shares no code with
// the drawing, and panics at any element, attribute or transform whose effect it doesn't know.
import ./fonts { Font }

pub type Shape = rect | line | text

// Lengths are in tenths of a millimetre, from the paper's top left corner. A text's box is just the
// point that it's anchored at.
pub data Mark {
  shape: Shape,
  left: F64,
  top: F64,
  right: F64,
  bottom: F64,
  colour: Text,
  words: Text,
  font_size: F64,
  is_bold: Bool,
  set_length: F64?,  // How long a text is made to be, whatever its font.
  anchor: Text,
  is_turned: Bool,
  groups: Map<Text, Int>,  // For each class of group that it's in, which group that is.
}

pub fn Mark.width(self) -> F64 { @right - @left }
pub fn Mark.height(self) -> F64 { @bottom - @top }
pub fn Mark.middle(self) -> F64 { (@left + @right) / 2.0 }

pub fn Mark.is_inside(self, other: Mark) -> Bool {
  other.left <= @left and @right <= other.right and other.top <= @top and @bottom <= other.bottom
}

pub fn Mark.overlaps(self, other: Mark) -> Bool {
  other.left < @right and @left < other.right and other.top < @bottom and @top < other.bottom
}

// Widens a text's box to roughly what its letters cover, taking each to be half as wide as the font
// is high. Other marks, and the turned words at a strip's ends, stay as they are.
pub fn Mark.inked(self) -> Mark {
  if @shape != :text or @is_turned { return self }
  length = @set_length else (0.5 * @font_size * F64(@words.char_count()))
  left = match @anchor {
    "start" => @left
    "middle" => @left - length / 2.0
    "end" => @left - length
    else => panic("an unknown anchor")
  }

  Mark { ..self, left, right: left + length, top: @bottom - 0.7 * @font_size }
}

// The same, with each letter as wide as it is in this font.
pub fn Mark.inked_in(self, font: Font) -> Mark {
  Mark { ..self, set_length: @set_length else font.length_of(@words, @font_size, @is_bold) }.inked()
}

// Returns the marks in the order that they're painted.
pub fn marks_of(svg: Str) -> List<Mark> {
  var marks = List<Mark>(), frames: List<Frame> = [Frame {}]
  for index, piece in svg.split('<').list()[1..] {
    (source, some(words)) = piece.cut('>') else panic("a tag isn't closed")
    tag = Tag(source)
    frame = copy frames[frames.size - 1]
    match tag.name {
      "g" => frames.push(frame.entering(tag, index))
      "/g" => _ = frames.pop()
      "rect" | "line" | "text" => marks.push(mark_of(tag, words, frame.entering(tag, index)))
      "svg" | "/svg" | "title" | "/title" | "style" | "/style" | "/text" => {}
      else => panic("an unknown element")
    }
  }

  if frames.size != 1 { panic("a group isn't closed") }
  marks
}

// Returns the marks of each group that has this class.
pub fn groups(marks: [Mark], class: Str) -> List<List<Mark>> {
  marks
    .filter(mark => mark.groups.has(class))
    .group_by(mark => mark.groups.get(class) else panic("it has the class"))
    .values()
}

pub fn only_group(marks: [Mark], class: Str) -> List<Mark> {
  [group] = groups(marks, class) else panic("there should be exactly one such group")
  group
}

pub fn words_of(marks: [Mark]) -> List<Text> {
  marks.filter(mark => mark.shape == :text).map(mark => mark.words)
}

// Returns the one text that starts with these words.
pub fn text_starting(marks: [Mark], start: Str) -> Mark {
  [found] = marks.filter(mark => mark.words.starts_with(start))
    else panic("there should be exactly one such text")
  found
}

const known_attributes: List<Text> = [
  "xmlns", "viewBox", "class", "transform", "x", "y", "x1", "y1", "x2", "y2", "width", "height",
  "fill", "stroke", "stroke-width", "stroke-dasharray", "font-family", "font-size", "font-weight",
  "letter-spacing", "text-anchor", "textLength", "lengthAdjust",
]

data Tag { name: Text, attributes: Map<Text, Text> }

fn Tag.new(source: Str) -> Tag {
  (name, rest) = source.cut(' ')
  parts = (rest else "").replace("'", "\"").split('"').map(part => Text(part))
  var attributes = Map<Text, Text>()
  for at in 1..parts.size by 2 {
    attribute = parts[at - 1].trim().trim_suffix("=")
    if not known_attributes.has(attribute) { panic("an unknown attribute") }
    attributes[attribute] = parts[at]
  }

  Tag { name, attributes }
}

fn Tag.get(self, attribute: Str) -> Text { @attributes.get(attribute) else "" }

// As in SVG, a length that's left out is 0.
fn Tag.length(self, attribute: Str) -> F64 { number(@attributes.get(attribute) else "0") }

fn number(digits: Str) -> F64 { digits.to_float() else panic("it isn't a number") }

// Where a group's own coordinates land on the paper.
data Frame {
  x: F64 = 0.0,
  y: F64 = 0.0,
  across: F64 = 1.0,
  down: F64 = 1.0,
  groups: Map<Text, Int> = Map(),
}

fn Frame.entering(self, tag: Tag, index: Int) -> Frame {
  var inner = copy self
  if tag.attributes.get("class") is some(class) { inner.groups[class] = index }
  for step in tag.get("transform").split(')') {
    (action, some(arguments)) = step.trim().cut('(') else continue
    amounts = arguments.words().map(word => number(word))
    match action {
      "translate" => {
        inner.x += inner.across * amounts[0]
        inner.y += inner.down * amounts[1]
      }
      "scale" => {
        inner.across *= amounts[0]
        inner.down *= amounts[1]
      }
      "rotate" if tag.name == "text" and not tag.attributes.has("x") => {}  // Its anchor stays.
      else => panic("an unknown transform")
    }
  }

  inner
}

fn mark_of(tag: Tag, words: Str, frame: Frame) -> Mark {
  shape = Shape.from_name(tag.name) else panic("an unknown shape")
  x = tag.length("x")
  y = tag.length("y")
  (left, top, right, bottom) = match shape {
    :rect => (x, y, x + tag.length("width"), y + tag.length("height"))
    :line => (tag.length("x1"), tag.length("y1"), tag.length("x2"), tag.length("y2"))
    :text => (x, y, x, y)
  }

  Mark {
    shape,
    left: frame.x + frame.across * left,
    top: frame.y + frame.down * top,
    right: frame.x + frame.across * right,
    bottom: frame.y + frame.down * bottom,
    colour: tag.get(if shape == :line { "stroke" } else { "fill" }),
    words: words.trim().replace("&#39;", "'"),
    font_size: frame.down * tag.length("font-size"),
    is_bold: tag.get("font-weight") == "bold",
    set_length: tag.attributes.get("textLength").map(length => frame.across * number(length)),
    anchor: tag.get("text-anchor"),
    is_turned: tag.get("transform").contains("rotate"),
    groups: frame.groups,
  }
}

test "a mark is moved and scaled by every group around it" {
  [inside, outside] = marks_of("""
    <g class="a" transform='translate(10 20)'><g transform="translate(1 2) scale(2 0.5)">
    <rect x='3' y='-8' width='4' height='8' fill='red'/></g></g>
    <line x1='1' y1='2' x2='3' y2='4' stroke='blue'/>
    """)
    else panic("there are two marks")
  expect (inside.left, inside.top, inside.right, inside.bottom) == (17.0, 18.0, 25.0, 22.0)
  expect (outside.left, outside.top, outside.right, outside.bottom) == (1.0, 2.0, 3.0, 4.0)
  expect only_group([inside, outside], "a").map(mark => mark.colour) == ["red"]
}
