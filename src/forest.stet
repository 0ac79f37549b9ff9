// Cuts overlapping samples from trees that grew in the same weather, and replaces the stretches of
// weather that would mislead. A slip here can't make a puzzle unfair: its Chain would be refused.
import random { Rng }
import ./chain {
  Chain, Misleading, Tree, Year, misleading_alignments, shared_years, with_loose_pieces,
}
import ./pieces { min_ancient_rings }
import ./strips { Strip }
import ./weather { Weather }

// The key shows the whole chain on one page, and more beams would be too small to read there.
pub const max_beams = 12
pub type BeamCount = Int where 2 <= it <= max_beams

// Below 8, there are too few patterns to tell 12 beams apart. Above 20, the overlaps at a strip's
// two ends would leave it hardly any years of its own.
pub type MinOverlap = Int where 8 <= it <= 20

pub const max_oak_rings = 400
pub type OakRings = Int where min_ancient_rings <= it <= max_oak_rings

// The longest strip just fits across a sheet.
pub const max_rings = 54
pub type BeamRings = Int where 25 <= it <= max_rings

// The longest chain spans 952 years, so from these it never reaches back to the year 0.
pub type SampleYear = Int where 1000 <= it <= 9999

// Without `beam_rings`, the beams' lengths vary. Without `oak_rings`, the living oak's length is
// chosen like a beam's.
pub data Plan {
  beams: BeamCount,
  min_overlap: MinOverlap,
  sample_year: SampleYear,
  oak_rings: OakRings? = none,
  beam_rings: BeamRings? = none,
}

const min_varied_rings = 44

// Overlaps vary, or every join could be found by counting.
const max_extra_overlap = 7

// A tree's rate is the width of its ring in a perfect year.
const slowest_rate = 110
const fastest_rate = 200

// How far one tree's growth in a year may stray from the weather's, in percentage points.
const max_quirk = 2

const max_replaced_years = 3

// What's fixed about a tree, whatever the weather. It has a quirk for each of its rings.
data Sample { first_year: Year, rate: Int, quirks: List<Int> }

spec fn Sample.last_year(self) -> Int { @first_year + @quirks.size - 1 }

spec fn reaches(younger: Sample, older: Sample, plan: Plan) -> Bool {
  0 <= older.last_year() - younger.first_year + 1 - plan.min_overlap <= most_extra_overlap(plan)
}

// Whether the tree at this place in the chain may have this many rings.
spec fn is_planned_length(plan: Plan, link: Int, rings: Int) -> Bool {
  if link == 0 and plan.oak_rings is some(oak_rings) {
    rings == oak_rings
  } else if plan.beam_rings is some(beam_rings) {
    rings == beam_rings
  } else {
    44 <= rings <= 54
  }
}

// Each try invents new weather and replaces its misleading stretches, until the chain is fair. That
// isn't proved to end, but nearly every try works.
pub fn grow_chain(edit rng: Rng, plan: Plan) -> Chain {
  // The chain is the one that was asked for. The limits here are the ones in NOTES.md.
  claim result.min_overlap == plan.min_overlap
  claim result.trees.size == plan.beams + 1 and result.trees[0].last_year() == plan.sample_year
  claim every i, tree in result.trees { is_planned_length(plan, i, tree.strip.widths.size) }
  claim every i in 1..result.trees.size {
    plan.min_overlap <= shared_years(result.trees[i - 1], result.trees[i]) <= plan.min_overlap + 7
  }

  samples = cut_samples(edit rng, plan)
  var is_first_try = true
  loop {
    var weather = Weather.invent(edit rng, samples[plan.beams].first_year, plan.sample_year)
    limit = max_replacements(plan, is_first_try)
    replace_misleading_stretches(edit rng, edit weather, samples, plan.min_overlap, limit)
    if Chain.checked(grow(samples, weather), plan.min_overlap) is some(chain) { return chain }
    is_first_try = false
  }
}

// A try can reach a dead end, where any change makes things worse, so it's given up after this many
// replacements. The hardest plan, with 12 beams, an overlap of 8 and the oldest oak, usually takes
// several hundred, so 1,000 is ample. A young oak's first try is allowed more only because some
// printed puzzles were found that late.
//
// Neither limit can be raised or lowered. The next try's weather comes from the random numbers that
// this one leaves, so a printed puzzle would get other rings. test/run.sh pins one for each limit.
fn max_replacements(plan: Plan, is_first_try: Bool) -> Int {
  if is_first_try and plan.oak_rings is none { 20_000 } else { 1000 }
}

// If the overlaps at a beam's two ends had the minimum overlap in common, its two neighbours would
// fit each other. So short beams leave less room for overlaps to vary.
fn most_extra_overlap(plan: Plan) -> Int {
  claim 2 <= result <= 7  // Every join has at least three overlaps to choose from.

  shortest = plan.beam_rings else min_varied_rings
  min(max_extra_overlap, (shortest - plan.min_overlap - 1) / 2)
}

// Returns the living tree's sample, and then each beam's, from the youngest to the oldest.
fn cut_samples(edit rng: Rng, plan: Plan) -> List<Sample> {
  claim result.size == plan.beams + 1 and result[0].last_year() == plan.sample_year
  claim every i, sample in result { is_planned_length(plan, i, sample.quirks.size) }
  claim every i in 1..result.size { reaches(result[i - 1], result[i], plan) }

  // However short the beams are, each is felled earlier, and doesn't reach past its neighbour.
  claim every i in 1..result.size { result[i].last_year() < result[i - 1].last_year() }
  claim every i in 2..result.size {
    result[i].last_year() - result[i - 2].first_year + 1 < plan.min_overlap
  }

  // No two trees grow at the same rate.
  claim every j in 0..result.size {
    every i in 0..j { result[i].rate != result[j].rate }
  }

  var rates = List.filled_by(
    plan.beams + 1,
    i => slowest_rate + (fastest_rate - slowest_rate) * i / plan.beams,
  )
  rng.shuffle(edit rates)

  var samples = List<Sample>(), last_year: Int = plan.sample_year
  for at, rate in rates {
    invariant samples.size == at and every i in 0..at { samples[i].rate == rates[i] }
    invariant every i, sample in samples { is_planned_length(plan, i, sample.quirks.size) }
    invariant every i in 1..at { reaches(samples[i - 1], samples[i], plan) }
    invariant if at == 0 {
      last_year == plan.sample_year
    } else {
      samples[0].last_year() == plan.sample_year
        and 0
          <= last_year - samples[at - 1].first_year + 1 - plan.min_overlap
          <= most_extra_overlap(plan)
    }

    rings: Int = if at == 0 and plan.oak_rings is some(oak_rings) {
      oak_rings
    } else {
      plan.beam_rings else rng.between(min_varied_rings, max_rings)
    }

    first_year = last_year - rings + 1
    quirks = List.filled_by(rings, _ => rng.between(-max_quirk, max_quirk))
    samples.push(Sample { first_year, rate, quirks })
    last_year = first_year + plan.min_overlap + rng.between(0, most_extra_overlap(plan)) - 1
  }

  samples
}

fn grow(samples: [Sample], weather: Weather) -> List<Tree> {
  // Each tree has one ring for each year of its sample, which grew at that tree's own rate.
  claim result.size == samples.size
  claim every i, sample in samples {
    result[i].first_year == sample.first_year and result[i].strip.widths.size == sample.quirks.size
  }

  claim every i, sample in samples {
    every ring, width in result[i].strip.widths {
      width
        == (weather.growth_in(sample.first_year + ring) + sample.quirks[ring]) * sample.rate / 100
    }
  }

  samples.map(sample => Tree {
    first_year: sample.first_year,
    strip: Strip(List.filled_by(sample.quirks.size, ring => {
      (weather.growth_in(sample.first_year + ring) + sample.quirks[ring]) * sample.rate / 100
    })),
  })
}

// New weather changes every tree that grew in it, and so can spoil other alignments. It's only kept
// if it leaves no more of them misleading than before.
fn replace_misleading_stretches(
  edit rng: Rng,
  edit weather: Weather,
  samples: [Sample],
  min_overlap: MinOverlap,
  limit: Int,
) {
  var misleading = misleading_alignments(with_loose_pieces(grow(samples, weather)), min_overlap)
  for _ in 0..limit {
    target = rng.choice(misleading) else return
    proposed = with_stretch_replaced(edit rng, weather, target)
    remaining = misleading_alignments(with_loose_pieces(grow(samples, proposed)), min_overlap)
    if remaining.size <= misleading.size {
      weather = proposed
      misleading = remaining
    }
  }
}

// Replaces a few years on one side of a misleading alignment.
fn with_stretch_replaced(edit rng: Rng, take weather: Weather, target: Misleading) -> Weather {
  side = if rng.chance(0.5) { target.upper_year } else { target.lower_year }
  years = rng.between(1, min(max_replaced_years, target.rings))
  start = side + rng.between(0, target.rings - years)
  for year in start..start + years { weather.replace(edit rng, year) }
  weather
}
