import ./forest { Plan }
import ./printed { Mark, groups, marks_of, only_group, text_starting, words_of }
import ./samples { invented, telling_plans }

// Returns each strip's marks, in the order that they're printed.
fn printed_strips(puzzle: Puzzle) -> List<List<Mark>> {
  draw(puzzle, :a4).flat_map(sheet => groups(marks_of(sheet), "strip"))
}

fn dashed_line(strip: [Mark]) -> Mark {
  strip.first_where(mark => mark.colour == "none") else panic("a strip has a line to cut along")
}

test "every strip is on exactly one sheet" (seed: u32, plan: Plan, paper: Paper) {
  puzzle = invented(seed, plan)
  sheets = draw(puzzle, paper)
  expect sheets.size == sheet_count(plan.beams)

  printed = sheets.join("")
  expect printed.count("The living oak") == 1
  for beam in puzzle.beams { expect printed.count("Beam {beam.letter}:") == 1 }
}

test "nothing on the sheets depends on the years, but the living tree's date" (
  seed: u32,
  plan: Plan,
) {
  early = draw(invented(seed, Plan { ..plan, sample_year: 1500 }), :a4).join("")
  late = draw(invented(seed, Plan { ..plan, sample_year: 2026 }), :a4).join("")
  expect early.replace("Ring 0 grew in 1500", "Ring 0 grew in 2026") == late
}

test "each strip shows the rings of the tree that it names, oldest first" (seed: u32, plan: Plan) {
  puzzle = invented(seed, plan)
  strips = printed_strips(puzzle)
  named = [(Text("The living oak"), Size(0))] + puzzle.beams.map(beam => (beam.title(), beam.link))
  for (name, link) in named {
    [strip] = strips.filter(marks => words_of(marks).has(name)) else panic("it's on one strip")
    expect only_group(strip, "rings").map(bar => bar.height())
      == puzzle.chain.trees[link].strip.widths.map(width => F64(width))
  }
}

test "on paper, each bar stands alone in a 4.5 mm slot, over its own number" {
  for strip in printed_strips(invented(1, each(telling_plans))) {
    drawn = only_group(strip, "rings")
    numbers = only_group(strip, "numbers")
    var edges = only_group(strip, "slots").map(edge => edge.left)
    edges.dedup()
    expect numbers.size == drawn.size and edges.size == drawn.size + 1
    for ring, bar in drawn {
      expect edges[ring + 1] - edges[ring] == 45.0
      expect edges[ring] < bar.left and bar.right < edges[ring + 1]
      expect bar.bottom == drawn[0].bottom
      expect bar.left < numbers[ring].middle() < bar.right and numbers[ring].top > bar.bottom
      expect numbers[ring].words == "{drawn.size - 1 - ring}"
    }

    expect text_starting(strip, "OLDEST RING").middle() < edges[0]
    expect text_starting(strip, "BARK").middle() > edges[drawn.size]
  }
}

test "every strip is whole on its page, and cutting it out takes nothing else" {
  puzzle = invented(2, each(telling_plans))
  paper = each(Paper.all)
  for sheet in draw(puzzle, paper) {
    marks = marks_of(sheet)[1..]  // The first is the white paper.
    strips = groups(marks, "strip")
    for strip in strips {
      cut = dashed_line(strip)
      expect 100.0 <= cut.left and cut.right <= F64(paper.width - 100)
      expect 100.0 <= cut.top and cut.bottom <= F64(paper.height - 100)
      expect strip.all(mark => mark.is_inside(cut))
      expect marks.all(
        mark => mark.groups.get("strip") == cut.groups.get("strip") or not mark.overlaps(cut)
      )
    }
  }
}

test "the strips come in the order of their letters, and say nothing more about a beam" (
  seed: u32,
  plan: Plan,
) {
  puzzle = invented(seed, plan)
  strips = printed_strips(puzzle)
  label = "{puzzle.town}, puzzle no. {seed}-{plan.beams}-{plan.min_overlap}"
  expect strips.size == plan.beams + 1
  for at, strip in strips {
    (title, date_line) = if at == 0 {
      (Text("The living oak"), "Ring 0 grew in {plan.sample_year}")
    } else {
      (
        "Beam {Char(u8(64 + at))}: the {puzzle.beams[at - 1].building}",
        Text("Felled in __________"),
      )
    }

    expect words_of(strip.filter(mark => not mark.groups.has("numbers")))
      == [title, label, date_line, "OLDEST RING", "BARK"]
  }
}

test "around the strips, a sheet says nothing about the beams" (seed: u32, plan: Plan) {
  puzzle = invented(seed, plan)
  sheets = draw(puzzle, :a4)
  for at, sheet in sheets {
    expect words_of(marks_of(sheet).filter(mark => not mark.groups.has("strip"))) == [
      "The timbers of {puzzle.town}",
      "Cut along the dashed lines. Strips only match if they share at least {plan.min_overlap} rings.",
      "{puzzle.town}, puzzle no. {seed}-{plan.beams}-{plan.min_overlap} · Sheet {at + 1} of {sheets.size} · Print every sheet at the same size.",
    ]
  }
}

test "no colour or indent hints at a ring's kind or a beam's place" (seed: u32, plan: Plan) {
  strips = printed_strips(invented(seed, plan))
  for strip in strips {
    expect Set.of(only_group(strip, "rings").map(bar => bar.colour)).size == 1
    expect dashed_line(strip).left == dashed_line(strips[0]).left
  }

  palettes = strips[1..].map(strip => Set.of(strip.map(mark => mark.colour)))
  expect palettes.all(palette => palette == palettes[0])
}
