import ./forest { MinOverlap, Plan }
import ./puzzle { Beam }
import ./samples { invented }
import ./strips { compare, shared_rings }

test "the example obeys the instructions, whatever the overlap" {
  min_overlap: MinOverlap = each(8..=20)
  (dated, beam) = example_strips(min_overlap)
  expect compare(dated, beam, -example_lead) == :matching
  expect shared_rings(dated, beam, -example_lead) == min_overlap
  expect dated.ring_number(beam.size() - 1 - example_lead) == example_tail
}

test "the worksheet states the overlap, and has a row for each beam" (seed: u32, plan: Plan) {
  puzzle = invented(seed, plan)
  worksheet = draw(puzzle, :a4)
  expect worksheet.contains("at least {plan.min_overlap} rings overlap")
  for beam in puzzle.beams { expect worksheet.count(">{beam.letter}: the ") == 1 }
}

test "nothing on the worksheet depends on the years" (seed: u32, plan: Plan) {
  expect draw(invented(seed, plan), :a4)
    == draw(invented(seed, Plan { ..plan, sample_year: 1777 }), :a4)
}

test "nothing on the worksheet depends on the chain, or on which beam is where" (
  seed: u32,
  other_seed: u32,
  plan: Plan,
) {
  puzzle = invented(seed, plan)
  other = invented(other_seed, plan)
  beams = List.filled_by(plan.beams, i => Beam { ..puzzle.beams[i], link: other.beams[i].link })
  expect draw(Puzzle { ..puzzle, chain: other.chain, beams }, :a4) == draw(puzzle, :a4)
}
