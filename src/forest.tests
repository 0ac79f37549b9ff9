import random
import ./puzzle { Puzzle }

fn chain_for(seed: Int, plan: Plan) -> Chain {
  var rng = random.new(seed)
  grow_chain(edit rng, plan)
}

const usual = Plan { beams: 6, min_overlap: 10, sample_year: 2026 }

test "every plan gets a chain of the size that it asks for" (seed: u32, plan: Plan) {
  chain = chain_for(seed, plan)
  expect chain.trees.size == plan.beams + 1
  expect chain.living_tree().last_year() == plan.sample_year
  (fewest, most) = if plan.beam_rings is some(rings) { (Int(rings), Int(rings)) } else { (44, 54) }
  expect chain.trees[1..].all(tree => fewest <= tree.strip.size() <= most)
  oak_rings = chain.living_tree().strip.size()
  expect if plan.oak_rings is some(asked_for) {
    oak_rings == asked_for
  } else {
    fewest <= oak_rings <= most
  }
}

test "the hardest plan gets a chain" {
  plan = Plan { beams: 12, min_overlap: 8, sample_year: 1000, oak_rings: each(none, 351, 400) }
  expect chain_for(each(0..5), plan).trees.size == 13
}

test "an ancient oak gets a chain even if the first weather is a dead end" {
  plan = Plan { beams: 12, min_overlap: 8, sample_year: 1000, oak_rings: 352 }
  expect Puzzle.invent(398, plan).chain.pieces.size == 8
}

// No pinned puzzle has two dead ends, so none guards the limit on a later try.
expect max_replacements(Plan { ..usual, oak_rings: each(none, 300) }, false) == 1000

test "with an oak of 300 rings, the last building is 283 to 290 years old" (seed: u32) {
  expect 283 <= 2026 - chain_for(seed, Plan { ..usual, oak_rings: 300 }).trees[1].last_year() <= 290
}

test "a ring is the same kind on its piece as on the whole oak" (
  seed: u32,
  plan: Plan,
  rings: OakRings,
) {
  chain = chain_for(seed, Plan { ..plan, oak_rings: rings })
  expect chain.pieces.reversed().flat_map(piece => piece.strip.kinds)
    == chain.living_tree().strip.kinds
}

test "the usual plan spans centuries" (seed: u32) {
  expect chain_for(seed, usual).trees[6].first_year <= 2026 - 200
}

test "each tree grows at its own rate" (seed: u32, plan: Plan) {
  var rng = random.new(seed)
  rates = cut_samples(edit rng, plan).map(sample => sample.rate)
  expect Set.of(rates).size == plan.beams + 1
}

test "a ring is as wide as its year's weather and its own tree's rate make it" (
  seed: u32,
  plan: Plan,
) {
  var rng = random.new(seed)
  samples = cut_samples(edit rng, plan)
  weather = Weather.invent(edit rng, samples[plan.beams].first_year, plan.sample_year)
  for at, tree in grow(samples, weather) {
    rate = samples[at].rate
    for ring, width in tree.strip.widths {
      growth = weather.growth_in(tree.first_year + ring)
      expect (growth - 2) * rate / 100 <= width <= (growth + 2) * rate / 100

      // Wet years give wide rings, and dry years narrow ones.
      expect (tree.strip.kinds[ring] == :wide) == (growth > 80)
      expect (tree.strip.kinds[ring] == :narrow) == (growth < 40)
    }
  }
}

// A tree's widest ring is from a wet year, and so is 90% to 100% of its rate.
test "the finished trees' rates are spread evenly, from 1.1 to 2 mm a year" (
  seed: u32,
  plan: Plan,
) {
  widest_rings =
    chain_for(seed, plan).trees.map(tree => tree.strip.widths.max() else panic("a strip has rings"))
  for rank, widest in widest_rings.sorted() {
    rate = 110 + 90 * rank / plan.beams
    expect rate * 90 / 100 <= widest <= rate
  }
}

test "neighbours overlap by the minimum or up to 7 rings more, and by each of those often" {
  plan = Plan { beams: 4, min_overlap: each(8, 14, 20), sample_year: 2026 }
  var counts = Map<Int, Int>(), varied = 0
  for seed in 0..40 {
    trees = chain_for(seed, plan).trees
    overlaps = List.filled_by(4, i => trees[i + 1].last_year() - trees[i].first_year + 1)
    for shared in overlaps { counts.increment(shared - plan.min_overlap) }
    if Set.of(overlaps).size > 1 { varied += 1 }
  }

  expect counts.keys().sorted() == [0, 1, 2, 3, 4, 5, 6, 7]
  expect counts.values().all(count => count >= 8)  // The average is 20.
  expect varied >= 38
}

test "short beams' overlaps still vary, as far as they can without a beam fitting under two strips" {
  (rings, min_overlap, most) =
    each((25, 10, 17), (25, 11, 17), (25, 20, 22), (34, 20, 26), (35, 20, 27))
  plan = Plan { beams: 4, min_overlap, sample_year: 2026, beam_rings: rings }
  var overlaps = Set<Int>()
  for seed in 0..20 {
    trees = chain_for(seed, plan).trees
    for i in 0..4 {
      overlaps.add(trees[i + 1].last_year() - trees[i].first_year + 1)
    }

    for i in 0..3 {
      expect trees[i + 2].last_year() - trees[i].first_year + 1 < min_overlap
    }
  }

  expect overlaps.keys().sorted() == List.filled_by(most - min_overlap + 1, i => min_overlap + i)
}

test "six beams of 25 rings make a chain of about half a metre" (seed: u32) {
  years = 2026 - chain_for(seed, Plan { ..usual, beam_rings: 25 }).trees[6].first_year + 1
  expect 300 <= years * 45 / 10 <= 520
}

test "no finished strip has more than three rings of a kind in a row" (seed: u32, plan: Plan) {
  for tree in chain_for(seed, plan).trees {
    expect tree.strip.kinds.chunks_by(kind => kind).all(spell => spell.size <= 3)
  }
}

test "no ring is a close call between two kinds" (seed: u32, plan: Plan) {
  chain = chain_for(seed, plan)
  for tree in chain.trees + chain.pieces {
    widest = tree.strip.widths.max() else panic("a strip has rings")
    for width in tree.strip.widths { expect width * 100 / widest is 0..=36 | 50..=72 | 88..=100 }
  }
}

// About one seed in 40 is fair from the start.
test "the first weather nearly always misleads, until stretches of it are replaced" {
  var misled = 0
  for seed in 0..20 {
    var rng = random.new(seed)
    samples = cut_samples(edit rng, usual)
    var weather = Weather.invent(edit rng, samples[6].first_year, 2026)
    if not misleading_alignments(grow(samples, weather), 10).is_empty() { misled += 1 }
    replace_misleading_stretches(edit rng, edit weather, samples, 10, max_replacements(usual, true))
    expect misleading_alignments(grow(samples, weather), 10).is_empty()
  }

  expect misled >= 18
}
