import random

fn chain_for(seed: Int, plan: Plan) -> Chain {
  var rng = random.new(seed)
  grow_chain(edit rng, plan) else panic("the search gave up")
}

const usual = Plan { beams: 6, min_overlap: 10, sample_year: 2026 }

test "every plan gets a chain of the size that it asks for" (seed: u32, plan: Plan) {
  chain = chain_for(seed, plan)
  expect chain.trees.size == plan.beams + 1
  expect chain.living_tree().last_year() == plan.sample_year
  expect chain.trees.all(tree => 44 <= tree.strip.size() <= 54)
}

test "the hardest plan gets a chain" {
  plan = Plan { beams: 12, min_overlap: 8, sample_year: 1000 }
  expect chain_for(each(0..5), plan).trees.size == 13
}

test "the usual plan spans centuries" (seed: u32) {
  expect chain_for(seed, usual).trees[6].first_year <= 2026 - 200
}

test "each tree grows at its own rate" (seed: u32, plan: Plan) {
  var rng = random.new(seed)
  rates = cut_samples(edit rng, plan).map(sample => sample.rate)
  expect Set.of(rates).size == plan.beams + 1
}

test "no ring is a close call between two kinds" (seed: u32) {
  for tree in chain_for(seed, usual).trees {
    widest = tree.strip.widths.max() else panic("a strip has rings")
    for width in tree.strip.widths { expect width * 100 / widest is 0..=36 | 50..=72 | 88..=100 }
  }
}

// About one seed in 40 is fair from the start.
test "the first weather nearly always misleads, until stretches of it are replaced" {
  var misled = 0
  for seed in 0..20 {
    var rng = random.new(seed)
    samples = cut_samples(edit rng, usual)
    var weather = Weather.invent(edit rng, samples[6].first_year, 2026)
    if not misleading_alignments(grow(samples, weather), 10).is_empty() { misled += 1 }
    replace_misleading_stretches(edit rng, edit weather, samples, 10)
    expect misleading_alignments(grow(samples, weather), 10).is_empty()
  }

  expect misled >= 18
}
