import ./checks { expect_inside_margins, expect_no_collisions }
import ./forest { BeamRings, Plan }
import ./pieces { pieces_of }
import ./printed { Mark, groups, marks_of, only_group, text_starting, words_of }
import ./samples { oak_with, telling_plans }

// Returns each strip's marks, in the order that they're printed.
fn printed_strips(puzzle: Puzzle) -> List<List<Mark>> {
  draw(puzzle, :a4).flat_map(sheet => groups(marks_of(sheet), "strip"))
}

fn dashed_line(strip: [Mark]) -> Mark {
  strip.first_where(mark => mark.colour == "none") else panic("a strip has a line to cut along")
}

// How many strips the oak should be printed on.
fn oak_strips(plan: Plan) -> Int {
  if plan.oak_rings is some(rings) { rings.ceil_div(50) } else { 1 }
}

fn label_for(puzzle: Puzzle, plan: Plan) -> Text {
  oak = if plan.oak_rings is some(rings) { "-{rings}" } else { "" }
  length = if plan.beam_rings is some(rings) { "-r{rings}" } else { "" }
  "{puzzle.town}, puzzle no. {puzzle.seed}-{plan.beams}-{plan.min_overlap}{oak}{length}"
}

test "every strip is on exactly one sheet" (seed: u32, plan: Plan, paper: Paper) {
  puzzle = Puzzle.invent(seed, plan)
  sheets = draw(puzzle, paper)
  expect sheets.size == (oak_strips(plan) + plan.beams).ceil_div(5)

  printed = sheets.join("")
  expect printed.count("The living oak") == oak_strips(plan)
  for beam in puzzle.beams { expect printed.count("Beam {beam.letter}:") == 1 }
}

test "nothing on the sheets depends on the years, but the living tree's date" (
  seed: u32,
  plan: Plan,
) {
  early = draw(Puzzle.invent(seed, Plan { ..plan, sample_year: 1500 }), :a4).join("")
  late = draw(Puzzle.invent(seed, Plan { ..plan, sample_year: 2026 }), :a4).join("")
  expect early.replace("Ring 0 grew in 1500", "Ring 0 grew in 2026") == late
}

test "each strip shows the rings of the tree that it names, oldest first" (seed: u32, plan: Plan) {
  puzzle = Puzzle.invent(seed, plan)
  strips = printed_strips(puzzle)
  count = oak_strips(plan)
  oak_names: List<Text> = if count == 1 {
    ["The living oak"]
  } else {
    List.filled_by(count, at => "The living oak, piece {count - at} of {count}")
  }

  named =
    [(oak_names, Size(0))] + puzzle.beams.map(beam => ([beam.title()] + List<Text>(), beam.link))
  for (names, link) in named {
    drawn = names.flat_map(name => {
      [strip] = strips.filter(marks => words_of(marks).has(name)) else panic("it's on one strip")
      only_group(strip, "rings")
    })

    expect drawn.map(bar => bar.height())
      == puzzle.chain.trees[link].strip.widths.map(width => F64(width))
  }
}

test "with a set length, every beam that's cut out has that many rings, and no spare paper" (
  seed: u32,
  plan: Plan,
  rings: BeamRings,
) {
  strips = printed_strips(Puzzle.invent(seed, Plan { ..plan, beam_rings: rings }))
  whole = if plan.oak_rings is none { strips[..] } else { strips[oak_strips(plan)..] }
  expect whole.size == plan.beams + if plan.oak_rings is none { 1 } else { 0 }
  for strip in whole {
    expect only_group(strip, "rings").size == rings
    expect dashed_line(strip).width() == F64(70 + 45 * rings + 70)
  }
}

test "on paper, each bar stands alone in a 4.5 mm slot, over its own number" {
  plan = each(telling_plans)
  var oak_rings_so_far = 0
  for at, strip in printed_strips(Puzzle.invent(1, plan)) {
    newest = if at < oak_strips(plan) { oak_rings_so_far } else { 0 }
    drawn = only_group(strip, "rings")
    numbers = only_group(strip, "numbers")
    var edges = only_group(strip, "slots").map(edge => edge.left)
    edges.dedup()
    expect numbers.size == drawn.size and edges.size == drawn.size + 1
    for ring, bar in drawn {
      expect edges[ring + 1] - edges[ring] == 45.0
      expect edges[ring] < bar.left and bar.right < edges[ring + 1]
      expect bar.bottom == drawn[0].bottom
      expect bar.left < numbers[ring].middle() < bar.right and numbers[ring].top > bar.bottom
      expect numbers[ring].words == "{newest + drawn.size - 1 - ring}"
    }

    old_end = if at + 1 < oak_strips(plan) { "UNDER PIECE" } else { "OLDEST RING" }
    expect text_starting(strip, old_end).middle() < edges[0]
    if newest == 0 {
      expect text_starting(strip, "BARK").middle() > edges[drawn.size]
    }

    oak_rings_so_far += drawn.size
  }
}

test "every strip is whole on its page, and cutting it out takes nothing else" {
  puzzle = Puzzle.invent(2, each(telling_plans))
  paper = each(Paper.all)
  for sheet in draw(puzzle, paper) {
    marks = marks_of(sheet)[1..]  // The first is the white paper.
    strips = groups(marks, "strip")
    for strip in strips {
      cut = dashed_line(strip)
      expect_inside_margins([cut], paper)
      expect strip.all(mark => mark.is_inside(cut))
      expect marks.all(
        mark => mark.groups.get("strip") == cut.groups.get("strip") or not mark.overlaps(cut)
      )
    }
  }
}

test "the strips come in the order of their letters, and say nothing more about a beam" (
  seed: u32,
  plan: Plan,
) {
  puzzle = Puzzle.invent(seed, plan)
  strips = printed_strips(puzzle)
  label = label_for(puzzle, plan)
  count = oak_strips(plan)
  expect strips.size == count + plan.beams
  said = strips.map(strip => words_of(strip.filter(mark => not mark.groups.has("numbers"))))
  date_line = "Ring 0 grew in {plan.sample_year}"
  if count == 1 {
    expect said[0] == ["The living oak", label, date_line, "OLDEST RING", "BARK"]
  } else {
    for at in 0..count {
      expect said[at][..3] == ["The living oak, piece {at + 1} of {count}", label, date_line]
    }
  }

  for at, words in said[count..] {
    title = "Beam {Char(u8(65 + at))}: the {puzzle.beams[at].building}"
    expect words == [title, label, "Felled in __________", "OLDEST RING", "BARK"]
  }
}

test "around the strips, a sheet says nothing about the beams" (seed: u32, plan: Plan) {
  puzzle = Puzzle.invent(seed, plan)
  sheets = draw(puzzle, :a4)
  for at, sheet in sheets {
    expect words_of(marks_of(sheet).filter(mark => not mark.groups.has("strip"))) == [
      "The timbers of {puzzle.town}",
      "Cut along the dashed lines. Strips only match if they share at least {plan.min_overlap} rings.",
      "{label_for(puzzle, plan)} · Sheet {at + 1} of {sheets.size} · Print every sheet at the same size.",
    ]
  }
}

test "no colour or indent hints at a ring's kind or a beam's place" (seed: u32, plan: Plan) {
  strips = printed_strips(Puzzle.invent(seed, plan))
  for strip in strips {
    expect Set.of(only_group(strip, "rings").map(bar => bar.colour)).size == 1
    expect dashed_line(strip).left == dashed_line(strips[0]).left
  }

  palettes = strips[oak_strips(plan)..].map(strip => Set.of(strip.map(mark => mark.colour)))
  expect palettes.all(palette => palette == palettes[0])
}

// Returns each piece's marks, measured from its own top left corner.
fn printed_pieces(oak: Tree, label: Str = "Fernwick") -> List<List<Mark>> {
  oak_cutouts(oak, pieces_of(oak))
    .map(cutout => marks_of(draw_cutout(cutout, label, :varied).xml()))
}

// The limits, the shortest pieces, and uneven ones.
const telling_oaks: List<Size> = [100, 101, 151, 203, 300, 351, 399, 400]

test "taped by their tabs, the pieces are one unbroken oak" {
  oak = oak_with(each(telling_oaks))
  pieces = printed_pieces(oak)

  // Each piece in turn is laid with its cut end on the line of the tab that names it.
  var taped = List<(F64, F64, Text)>(), piece = copy pieces[0], moved_by = 0.0
  loop {
    numbers = only_group(piece, "numbers")
    for ring, bar in reverse only_group(piece, "rings") {
      expect bar.left < numbers[ring].middle() < bar.right
      taped.push((moved_by + bar.left, bar.height(), numbers[ring].words))
    }

    [tab] = groups(piece, "tab") else break
    edge = tab.first_where(mark => mark.shape == :line) else panic("a tab has a line")
    named = text_starting(tab, "UNDER PIECE ").words.trim_prefix("UNDER PIECE ")
    [next] = pieces.filter(
      other => words_of(other).has("The living oak, piece {named} of {pieces.size}")
    ) else panic("a tab names one piece")
    moved_by += edge.left - dashed_line(next).right
    piece = next
  }

  expect words_of(piece).has("OLDEST RING")
  expect taped == List.filled_by(
    oak.strip.size(),
    age => (taped[0].0 - F64(45 * age), F64(oak.strip.widths[oak.strip.size() - 1 - age]), "{age}"),
  )
}

test "a piece says which it is, the year of ring 0, and what's at each end" {
  pieces = printed_pieces(oak_with(each(telling_oaks)))
  for at, piece in pieces {
    var expected: List<Text> = [
      "The living oak, piece {at + 1} of {pieces.size}",
      "Fernwick",
      "Ring 0 grew in 2026",
    ]
    expected.append(
      if at == pieces.size - 1 {
        ["OLDEST RING"]
      } else {
        ["TAPE THIS TAB", "UNDER PIECE {at + 2}"]
      }
    )
    if at == 0 { expected.push("BARK") }
    expect words_of(piece.filter(mark => not mark.groups.has("numbers"))) == expected
    expect piece.count(mark => mark.colour == bark_colour) == if at == 0 { 1 } else { 0 }
    if at > 0 {
      expect only_group(piece, "slots").map(edge => edge.left).max_by(x => x)
        == dashed_line(piece).right
    }
  }
}

test "a tab looks like neither a ring nor bark, and hides nothing else when it's covered" {
  piece = printed_pieces(oak_with(100))[0]
  patch = only_group(piece, "tab")[0]
  expect patch.width() > 3.0 * 45.0 and patch.height() == dashed_line(piece).height()
  expect patch.left == dashed_line(piece).left
  for mark in piece.filter(other => not other.groups.has("tab") and other.colour != "none") {
    expect mark.colour != patch.colour and mark.inked().left >= patch.right
  }
}

test "no words collide or leave a piece, even with the longest label" {
  label =
    each("Fernwick, puzzle no. 1-2-8-100", "Bramblehaven, puzzle no. {Int.max_value()}-12-20-400")
  for piece in printed_pieces(oak_with(each(telling_oaks)), label) {
    expect_no_collisions(piece)
    for mark in piece {
      expect mark.inked().is_inside(dashed_line(piece))
      expect mark.shape != :text or mark.font_size >= 19.0
    }
  }
}

// Returns a beam and a living oak with this many rings, or an ancient oak's pieces. They have the
// longest titles, and the tallest bars all the way along.
fn crowded_cutouts(rings: Size) -> List<Cutout> {
  tree = Tree { first_year: 2027 - rings, strip: Strip(List.filled(rings, 200)) }
  var crowded = oak_cutouts(tree, pieces_of(tree))
  if crowded.size == 1 {
    crowded.push(Cutout {
      title: "Beam H: the Weaver's Loft",
      date_line: "Felled in __________",
      strip: tree.strip,
      colour: wood_colour,
    })
  }

  crowded
}

test "with a set length, even the shortest strip's words are readable and clear of all else" {
  label = each(
    "Fernwick, puzzle no. 1-2-8-r25",
    "Bramblehaven, puzzle no. {Int.max_value()}-12-20-400-r25",
  )
  for cutout in crowded_cutouts(each(List.filled_by(30, i => 25 + i) + [101, 151, 400])) {
    marks = marks_of(draw_cutout(cutout, label, :set).xml()).map(mark => mark.inked())
    cut = dashed_line(marks)
    expect cut.height() == 320.0
    for (words, size) in [(cutout.title, 32.0), (label, 25.0), (cutout.date_line, 36.0)] {
      found = text_starting(marks, words)
      with_tails = Mark { ..found, bottom: found.bottom + 0.21 * found.font_size }
      expect found.font_size >= size and with_tails.is_inside(cut)
      expect marks.filter(mark => mark != cut and mark.overlaps(with_tails)) == [found]
    }
  }
}

test "the shortest beam has a clear space of 20 by 5 mm to write its year in" {
  label = "Bramblehaven, puzzle no. {Int.max_value()}-12-20-400-r25"
  marks = marks_of(draw_cutout(crowded_cutouts(25)[1], label, :set).xml())
  end = text_starting(marks, "Felled in __________")
  space = Mark { ..end, left: end.right - 200.0, top: end.bottom - 50.0 }
  expect space.is_inside(dashed_line(marks))
  expect marks.filter(mark => mark.inked().overlaps(space)) == [end, dashed_line(marks)]
}

test "a strip only takes a second line if it needs one" {
  (rings, lines) = each((25, 2), (54, 1))
  marks = marks_of(
    draw_cutout(crowded_cutouts(rings)[1], "Fernwick, puzzle no. 1-6-10-r{rings}", :set).xml()
  )
  is_above = text_starting(marks, "Fernwick").bottom < text_starting(marks, "Beam").inked().top
  expect is_above == (lines == 2)
}
