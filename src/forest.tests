import random
import ./puzzle { Puzzle }

fn chain_for(seed: Int, plan: Plan) -> Chain {
  var rng = random.new(seed)
  grow_chain(edit rng, plan)
}

const usual = Plan { beams: 6, min_overlap: 10, sample_year: 2026 }

test "every plan gets a chain of the size that it asks for" (seed: u32, plan: Plan) {
  chain = chain_for(seed, plan)
  expect chain.trees.size == plan.beams + 1
  expect chain.living_tree().last_year() == plan.sample_year
  (fewest, most) = if plan.beam_rings is some(rings) { (Int(rings), Int(rings)) } else { (44, 54) }
  expect chain.trees[1..].all(tree => fewest <= tree.strip.size() <= most)
  oak_rings = chain.living_tree().strip.size()
  expect if plan.oak_rings is some(asked_for) {
    oak_rings == asked_for
  } else {
    fewest <= oak_rings <= most
  }
}

test "the hardest plan gets a chain" {
  plan = Plan { beams: 12, min_overlap: 8, sample_year: 1000, oak_rings: each(none, 351, 400) }
  expect chain_for(each(0..5), plan).trees.size == 13
}

test "an ancient oak gets a chain even if the first weather is a dead end" {
  plan = Plan { beams: 12, min_overlap: 8, sample_year: 1000, oak_rings: 352 }
  expect Puzzle.invent(398, plan).chain.pieces.size == 8
}

// No pinned puzzle has two dead ends, so none guards the limit on a later try.
expect max_replacements(Plan { ..usual, oak_rings: each(none, 300) }, false) == 1000

test "with an oak of 300 rings, the last building is 283 to 290 years old" (seed: u32) {
  plan = Plan { ..usual, oak_rings: 300, beam_rings: each(none, 25) }
  expect 283 <= 2026 - chain_for(seed, plan).trees[1].last_year() <= 290
}

test "with --rings 25 alone, the last building is 8 to 15 years old" (seed: u32) {
  expect 8 <= 2026 - chain_for(seed, Plan { ..usual, beam_rings: 25 }).trees[1].last_year() <= 15
}

test "a ring is the same kind on its piece as on the whole oak" (
  seed: u32,
  plan: Plan,
  rings: OakRings,
) {
  chain = chain_for(seed, Plan { ..plan, oak_rings: rings })
  expect chain.pieces.reversed().flat_map(piece => piece.strip.kinds)
    == chain.living_tree().strip.kinds
}

test "the usual plan spans centuries" (seed: u32) {
  expect chain_for(seed, usual).trees[6].first_year <= 2026 - 200
}

test "each tree grows at its own rate" (seed: u32, plan: Plan) {
  var rng = random.new(seed)
  rates = cut_samples(edit rng, plan).map(sample => sample.rate)
  expect Set.of(rates).size == plan.beams + 1
}

fn check_rings_follow_weather(seed: Int, plan: Plan) {
  var rng = random.new(seed)
  samples = cut_samples(edit rng, plan)
  weather = Weather.invent(edit rng, samples[plan.beams].first_year, plan.sample_year)
  for at, tree in grow(samples, weather) {
    rate = samples[at].rate
    growths = List.filled_by(tree.strip.size(), ring => weather.growth_in(tree.first_year + ring))
    has_wet_year = growths.any(growth => growth > 80)
    for ring, growth in growths {
      expect (growth - 2) * rate / 100 <= tree.strip.widths[ring] <= (growth + 2) * rate / 100

      // Wet years give wide rings, and dry years narrow ones. On a strip with no wet year, the
      // ordinary ones are the widest, and beside those a dry one may be narrow or middling.
      kind = tree.strip.kinds[ring]
      if has_wet_year {
        expect (kind == :wide) == (growth > 80)
        expect (kind == :narrow) == (growth < 40)
      } else {
        expect (kind == :wide) == (growth >= 40)
      }
    }
  }
}

test "a ring is as wide as its year's weather and its own tree's rate make it" (
  seed: u32,
  plan: Plan,
) {
  check_rings_follow_weather(seed, plan)
}

// Its chain spans about 33 years, which is the fewest.
const shortest = Plan { beams: 2, min_overlap: 20, sample_year: 2026, beam_rings: 25 }

test "on a strip with no wet year, the ordinary years give the wide rings" {
  check_rings_follow_weather(150_195, shortest)
}

fn widest_ring(tree: Tree) -> Int { tree.strip.widths.max() else panic("a strip has rings") }

// A finished chain has a wet year on every strip or on none, or else an ordinary year would be wide
// on one strip and middling on its neighbour. Only a wet year gives a ring of 1.8 mm.
fn has_wet_years(chain: Chain) -> Bool { chain.trees.any(tree => widest_ring(tree) >= 180) }

// A tree's widest ring is 90% to 100% of its rate, or 53% to 64% if there was no wet year.
fn check_rates(chain: Chain) {
  (least, most) = if has_wet_years(chain) { (90, 100) } else { (53, 64) }
  for rank, widest in chain.trees.map(tree => widest_ring(tree)).sorted() {
    rate = 110 + 90 * rank / (chain.trees.size - 1)
    expect rate * least / 100 <= widest <= rate * most / 100
  }
}

test "the finished trees' rates are spread evenly, from 1.1 to 2 mm a year" (
  seed: u32,
  plan: Plan,
) {
  chain = chain_for(seed, plan)
  check_rates(chain)

  // Fifty years with no wet one would be far too rare for any of these seeds to give.
  expect has_wet_years(chain) or plan.sample_year - chain.trees[plan.beams].first_year < 50
}

test "neighbours overlap by the minimum or up to 7 rings more, and by each of those often" {
  plan = Plan { beams: 4, min_overlap: each(8, 14, 20), sample_year: 2026 }
  var counts = Map<Int, Int>(), varied = 0
  for seed in 0..40 {
    trees = chain_for(seed, plan).trees
    overlaps = List.filled_by(4, i => trees[i + 1].last_year() - trees[i].first_year + 1)
    for shared in overlaps { counts.increment(shared - plan.min_overlap) }
    if Set.of(overlaps).size > 1 { varied += 1 }
  }

  expect counts.keys().sorted() == [0, 1, 2, 3, 4, 5, 6, 7]
  expect counts.values().all(count => count >= 8)  // The average is 20.
  expect varied >= 38
}

test "short beams' overlaps still vary, as far as they can without a beam fitting under two strips" {
  (rings, min_overlap, most) =
    each((25, 10, 17), (25, 11, 17), (25, 20, 22), (34, 20, 26), (35, 20, 27))
  plan = Plan { beams: 4, min_overlap, sample_year: 2026, beam_rings: rings }
  var overlaps = Set<Int>()
  for seed in 0..20 {
    trees = chain_for(seed, plan).trees
    for i in 0..4 {
      overlaps.add(trees[i + 1].last_year() - trees[i].first_year + 1)
    }

    for i in 0..3 {
      expect trees[i + 2].last_year() - trees[i].first_year + 1 < min_overlap
    }
  }

  expect overlaps.keys().sorted() == List.filled_by(most - min_overlap + 1, i => min_overlap + i)
}

test "six beams of 25 rings make a chain of about half a metre" (seed: u32) {
  years = 2026 - chain_for(seed, Plan { ..usual, beam_rings: 25 }).trees[6].first_year + 1
  expect 300 <= years * 45 / 10 <= 520
}

test "no finished strip has more than three rings of a kind in a row" (seed: u32, plan: Plan) {
  for tree in chain_for(seed, plan).trees {
    expect tree.strip.kinds.chunks_by(kind => kind).all(spell => spell.size <= 3)
  }
}

// With no wet year, the wide rings still stand out, but the narrow ones run into the middling.
fn check_close_calls(chain: Chain) {
  is_wet = has_wet_years(chain)
  for tree in chain.trees + chain.pieces {
    for width in tree.strip.widths {
      percent = width * 100 / widest_ring(tree)
      expect if is_wet {
        percent is 0..=36 | 50..=72 | 88..=100
      } else {
        percent is 0..=61 | 81..=100
      }
    }
  }
}

test "no ring is a close call between two kinds, unless there was no wet year" (
  seed: u32,
  plan: Plan,
) {
  check_close_calls(chain_for(seed, plan))
}

// A few seeds in a billion do this, with the shortest chain.
test "a puzzle with no wet year still has its trees' rates, and clear wide rings" {
  chain = Puzzle.invent(each(170_879_486, 2_952_677_338), shortest).chain
  expect not has_wet_years(chain)
  check_rates(chain)
  check_close_calls(chain)
}

// About one seed in 40 is fair from the start.
test "the first weather nearly always misleads, until stretches of it are replaced" {
  var misled = 0
  for seed in 0..20 {
    var rng = random.new(seed)
    samples = cut_samples(edit rng, usual)
    var weather = Weather.invent(edit rng, samples[6].first_year, 2026)
    if not misleading_alignments(grow(samples, weather), 10).is_empty() { misled += 1 }
    replace_misleading_stretches(edit rng, edit weather, samples, 10, max_replacements(usual, true))
    expect misleading_alignments(grow(samples, weather), 10).is_empty()
  }

  expect misled >= 18
}
