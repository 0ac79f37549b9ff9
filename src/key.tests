import ./checks { expect_inside_margins }
import ./forest { Plan }
import ./printed { Mark, groups, marks_of, only_group, text_starting, words_of }
import ./samples { sketched_ancient_puzzle, sketched_puzzle }
import ./sketches { sketch }

test "the key of a tiny puzzle, worked by hand" {
  trees: List<Tree> = [
    Tree { first_year: 1981, strip: sketch("W..m..m.WmW.mWm..mm.m.W.m") },
    Tree { first_year: 1976, strip: sketch(".mWW.W..m..m.WmW.mWm..mm.") },
    Tree { first_year: 1972, strip: sketch("mWmW.mWW.W..m..m.WmW.mWm.") },
  ]
  plan = Plan { beams: 2, min_overlap: 20, sample_year: 2005, beam_rings: 25 }
  key = draw(sketched_puzzle(plan, trees), :a4)
  expect key.contains(">The living oak, sampled 2005<")
  expect key.contains(">Beam A: the Mill, felled 2000<")
  expect key.contains(">Under ring 5 of the oak: 2005 − 5 = 2000<")
  expect key.contains(">25 rings from 1976, with an overlap of 20<")
  expect key.contains(">Beam B: the Inn, felled 1996<")
  expect key.contains(">Under ring 4 of beam A: 2000 − 4 = 1996<")
  expect key.contains(">25 rings from 1972, with an overlap of 21<")

  // Each year is written above the chart and below it.
  years: List<Text> = ["1975", "1980", "1985", "1990", "1995", "2000", "2005"]
  expect words_of(only_group(marks_of(key), "axis")) == years.flat_map(year => [year, year])
}

test "the key of a small puzzle with an ancient oak, worked by hand" {
  puzzle = sketched_ancient_puzzle()
  marks = marks_of(draw(puzzle, :a4))
  expect words_of(marks).has("The last building went up 90 years before the oak's ring 0.")

  [oak, beam, _] = groups(marks, "link") else panic("it has three trees")
  expect words_of(oak) == [
    "The living oak, sampled 1999",
    "Piece 2 of 2: its oldest 50 rings, from 1900",
    "After the break, 50 more rings follow, up to 1999",
  ]
  expect words_of(beam) == [
    "Beam A: the Mill, felled 1909",
    "Under ring 90 of the oak: 1999 − 90 = 1909",
    "44 rings from 1866, with an overlap of 10",
  ]

  // The timeline stops where the piece does, and the break is just beyond it.
  drawn = only_group(oak, "rings")
  expect drawn.size == 50 and drawn[1].left - drawn[0].left > 19.9
  expect words_of(only_group(marks, "axis")).max_by(year => year) == "1940"
  zigzags = only_group(marks, "break")
  expect zigzags.all(stroke => 0.0 < stroke.middle() - drawn[49].right < 35.0)
  expect drawn.all(bar => zigzags.any(stroke => stroke.bottom < bar.top))
}

test "the key has every tree, and every beam's felling year" (seed: u32, plan: Plan) {
  puzzle = Puzzle.invent(seed, plan)
  key = draw(puzzle, :a4).replace("&#39;", "'")  // The Weaver's Loft is escaped.
  expect key.count("class='rings'") == plan.beams + 1
  for beam in puzzle.beams {
    expect key.count("{beam.title()}, felled {puzzle.tree_of(beam).last_year()}<") == 1
  }
}

// How many of a tree's rings the key should draw, from the oldest. An ancient oak's last piece is
// one of its shortest.
fn rings_drawn(tree: Tree) -> Int {
  rings = tree.strip.size()
  if rings < 100 { rings } else { rings / rings.ceil_div(50) }
}

// Returns the square that's nearest to the left of these words in the legend.
fn swatch(marks: [Mark], meaning: Str) -> Mark {
  words = text_starting(marks, meaning)
  marks
      .filter(mark => mark.right < words.left and mark.top < words.bottom < mark.bottom)
      .max_by(mark => mark.right)
    else panic("each meaning has a swatch")
}

test "the legend's colours are the ones that the rings are drawn in" (seed: u32, plan: Plan) {
  puzzle = Puzzle.invent(seed, plan)
  marks = marks_of(draw(puzzle, :a4))
  wide = swatch(marks, "Wide ring: a wet year").colour
  middling = swatch(marks, "Middling ring").colour
  narrow = swatch(marks, "Narrow ring: a dry year").colour
  shared = swatch(marks, "Years that two strips share").colour
  expect Set.of([wide, middling, narrow, shared]).size == 4

  rows = groups(marks, "rings")
  for link, tree in puzzle.chain.trees {
    expect rows[link].map(bar => bar.colour)
      == tree.strip.kinds[..rings_drawn(tree)].map(kind => match kind {
        :wide => wide
        :middling => middling
        :narrow => narrow
      })
  }
}

test "the shading covers just the rings that two neighbours share" (seed: u32, plan: Plan) {
  puzzle = Puzzle.invent(seed, plan)
  trees = puzzle.chain.trees
  marks = marks_of(draw(puzzle, :a4))
  sample = swatch(marks, "Years that two strips share")
  shades = marks.filter(mark => mark.colour == sample.colour and mark != sample)
  expect shades.size == plan.beams
  for at, shade in shades {
    for link, row in groups(marks, "rings") {
      for ring, bar in row {
        year = trees[link].first_year + ring
        is_shared =
          at <= link <= at + 1 and trees[at].first_year <= year <= trees[at + 1].last_year()
        is_shaded = shade.left < bar.middle() < shade.right and shade.top < bar.top < shade.bottom
        expect is_shaded == is_shared
      }
    }
  }
}

test "on paper, a year's line runs through the rings that grew in it" (seed: u32, plan: Plan) {
  puzzle = Puzzle.invent(seed, plan)
  marks = marks_of(draw(puzzle, :a4))
  axis = only_group(marks, "axis")
  lines = axis.filter(mark => mark.shape == :line)
  for link, row in groups(marks, "rings") {
    half_slot = (row[1].left - row[0].left) / 2.0
    for label in axis.filter(mark => mark.shape == :text) {
      expect lines.any(mark => mark.left == label.middle() and mark.right == mark.left)
      year = label.words.to_int() else panic("it's a year")
      if row.get(year - puzzle.chain.trees[link].first_year) is some(bar) {
        expect (bar.middle() - label.middle()).abs() < half_slot
      }
    }
  }

  expect lines.size >= 5
}

test "each tree's bars are to the key's one scale, and beside its own words" (
  seed: u32,
  plan: Plan,
) {
  puzzle = Puzzle.invent(seed, plan)
  rows = groups(marks_of(draw(puzzle, :a4)), "link")
  oak = puzzle.chain.trees[0].strip
  first_year = plan.sample_year - oak.size() + 1
  drawn = rings_drawn(puzzle.chain.trees[0])
  notes: List<Text> = if plan.oak_rings is some(rings) {
    [
      "Piece {rings.ceil_div(50)} of {rings.ceil_div(50)}: its oldest {drawn} rings, from {first_year}",
      "After the break, {rings - drawn} more rings follow, up to {plan.sample_year}",
    ]
  } else {
    ["Still standing", "{oak.size()} rings from {first_year}"]
  }

  expect words_of(rows[0]) == ["The living oak, sampled {plan.sample_year}"] + notes
  expect rows[0].any(mark => mark.groups.has("break")) == (plan.oak_rings is not none)
  expect rows[1..].all(row => groups(row, "break").is_empty())

  scale = only_group(rows[0], "rings")[0].height() / F64(oak.widths[0])
  expect scale > 0.4
  for link, row in rows {
    for ring, bar in only_group(row, "rings") {
      expect (bar.height() - scale * F64(puzzle.chain.trees[link].strip.widths[ring])).abs() < 0.001
    }

    if link > 0 {
      expect words_of(row)[0].starts_with(puzzle.beam_at(link).title())
      expect row.all(mark => mark.top > only_group(rows[link - 1], "rings")[0].bottom)
    }

    expect row.all(mark => mark.bottom < only_group(row, "rings")[0].bottom + 0.001)
  }
}

test "a year at the very end of the timeline is written inside the page's margin" {
  (seed, plan) = each(
    (116_812, Plan { beams: 12, min_overlap: 10, sample_year: 2026 }),  // It starts in 1550.
    (28_528, Plan { beams: 6, min_overlap: 11, sample_year: 9260 }),
  )
  axis = only_group(marks_of(draw(Puzzle.invent(seed, plan), :letter)), "axis")
  expect_inside_margins(axis.map(mark => mark.inked()), :letter)
}

test "the Weaver's Loft's label keeps 10 mm from the edge in DejaVu Sans" {
  plan = Plan { beams: 2, min_overlap: 17, sample_year: 2026, oak_rings: 150 }
  marks = marks_of(draw(Puzzle.invent(898_160, plan), :letter))
  label = text_starting(marks, "Beam B: the Weaver's Loft, felled 1897")
  expect_inside_margins([label.inked_in(:dejavu_sans)], :letter)
}
