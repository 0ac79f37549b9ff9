import ./samples { invented }

test "each buried tree is one beam, with a letter and a building of its own" (
  seed: Seed,
  plan: Plan,
) {
  beams = invented(seed, plan).beams
  expect beams.map(beam => Int(beam.link)).sorted() == List.filled_by(plan.beams, i => Int(i + 1))
  expect Set.of(beams.map(beam => beam.letter)).size == plan.beams
  expect Set.of(beams.map(beam => beam.building)).size == plan.beams
}

test "the letters don't give the order away" {
  var rng = random.new(each(0..50))
  links = shuffled_links(edit rng, 3)
  expect links != [1, 2, 3] and links != [3, 2, 1]
}

test "a seed repeats its puzzle, and another seed doesn't" {
  plan = Plan { beams: 6, min_overlap: 10, sample_year: 2026 }
  rings = invented(7, plan).chain.living_tree().strip.widths
  expect invented(7, plan).chain.living_tree().strip.widths == rings
  expect invented(8, plan).chain.living_tree().strip.widths != rings
}
