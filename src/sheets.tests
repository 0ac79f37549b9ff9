import ./forest { Plan }
import ./samples { invented }

test "every strip is on exactly one sheet" (seed: u32, plan: Plan, paper: Paper) {
  puzzle = invented(seed, plan)
  sheets = draw(puzzle, paper)
  expect sheets.size == sheet_count(plan.beams)

  printed = sheets.join("")
  expect printed.count("The living oak") == 1
  for beam in puzzle.beams { expect printed.count("Beam {beam.letter}:") == 1 }
}

test "nothing on the sheets depends on the years, but the living tree's date" (
  seed: u32,
  plan: Plan,
) {
  early = draw(invented(seed, Plan { ..plan, sample_year: 1500 }), :a4).join("")
  late = draw(invented(seed, Plan { ..plan, sample_year: 2026 }), :a4).join("")
  expect early.replace("Ring 0 grew in 1500", "Ring 0 grew in 2026") == late
}
