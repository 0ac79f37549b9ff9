// A whole puzzle: a chain of trees, and the lost town where its beams were found.
import random { Rng }
import ./chain { Chain, Tree }
import ./forest { BeamCount, Plan, grow_chain }

pub type Seed = Int where it >= 0

const letters = "ABCDEFGHIJKL"

// No building sounds older than another, so that only the rings can tell.
const buildings: List<Text> = [
  "Mill", "Bakery", "Bridge", "Forge", "School", "Inn", "Granary", "Stable", "Bell Tower",
  "Market Hall", "Boathouse", "Gatehouse", "Dairy", "Pottery", "Well House", "Weaver's Loft",
]

const town_starts: List<Text> = [
  "Alder", "Bramble", "Cinder", "Fern", "Heron", "Lark", "Marl", "Otter", "Raven", "Thistle",
  "Willow", "Yarrow",
]

const town_ends: List<Text> = [
  "bury", "combe", "dale", "ford", "gate", "haven", "mere", "stead", "wick",
]

// `link` is the beam's position among the chain's trees, which is the answer to the puzzle.
pub data Beam { letter: Char, building: Text, link: Size }

// `seed` and `plan` are how it was made. The beams are in the order of their letters.
pub data Puzzle { seed: Seed, plan: Plan, town: Text, chain: Chain, beams: List<Beam> }

// The same seed and plan always give the same puzzle.
pub fn Puzzle.invent(seed: Seed, plan: Plan) -> Puzzle {
  claim result.seed == seed and result.plan == plan
  claim result.chain.min_overlap == plan.min_overlap
  claim result.chain.trees.size == plan.beams + 1
    and result.chain.trees[0].last_year() == plan.sample_year

  claim if plan.oak_rings is some(rings) { result.chain.trees[0].strip.widths.size == rings }

  // Every beam has the rings that were asked for, and so has an oak that isn't ancient.
  claim if plan.beam_rings is some(rings) {
    (every link in 1..=plan.beams { result.chain.trees[link].strip.widths.size == rings })
      and (plan.oak_rings is not none or result.chain.trees[0].strip.widths.size == rings)
  }

  // Each buried tree is exactly one beam, and their letters don't give the order away.
  claim result.beams.size == plan.beams
  claim has_each_link(result.beams.map(beam => beam.link))
  claim if plan.beams > 2 { is_out_of_order(result.beams.map(beam => beam.link)) }
  claim every i, beam in result.beams { Int(beam.letter) == Int('A') + i }

  var rng = random.new(seed)
  town = pick(edit rng, town_starts) + pick(edit rng, town_ends)
  chain = grow_chain(edit rng, plan)
  links = shuffled_links(edit rng, plan.beams)
  sites = rng.sample(buildings, plan.beams)
  beams = List.filled_by(plan.beams, i => Beam {
    letter: Char(letters[i]),
    building: sites[i],
    link: links[i],
  })

  Puzzle { seed, plan, town, chain, beams }
}

pub fn Puzzle.tree_of(self, beam: Beam) -> read Tree { @chain.trees[beam.link] }

pub fn Puzzle.beam_at(self, link: Size) -> read Beam {
  @beams.first_where(beam => beam.link == link) else panic("every buried tree is a beam")
}

// Goes on every page and strip, so that two puzzles' pieces can be sorted out. The number has each
// option that changes the rings, so it's `remake_options` without the year, and in the same order.
pub fn Puzzle.label(self) -> Text {
  oak = if @plan.oak_rings is some(rings) { "-{rings}" } else { "" }
  length = if @plan.beam_rings is some(rings) { "-r{rings}" } else { "" }
  "{@town}, puzzle no. {@seed}-{@plan.beams}-{@plan.min_overlap}{oak}{length}"
}

// The command's options that make this puzzle again.
pub fn Puzzle.remake_options(self) -> Text {
  oak = if @plan.oak_rings is some(rings) { " --oak {rings}" } else { "" }
  length = if @plan.beam_rings is some(rings) { " --rings {rings}" } else { "" }
  "--seed {@seed} --beams {@plan.beams} --overlap {@plan.min_overlap}{oak}{length} --year {@plan.sample_year}"
}

// Whether a file has a label's ", puzzle no. " and three numbers joined by hyphens, as a page does.
pub fn has_puzzle_number(contents: [u8]) -> Bool {
  var rest = contents
  while rest.cut_bytes(", puzzle no. ").1 is some(after) {
    if starts_with_three_numbers(after) { return true }
    rest = after
  }

  false
}

const digits = ascii_set("0123456789")

fn starts_with_three_numbers(words: [u8]) -> Bool {
  var at = 0
  for number in 1..=3 {
    end = words.skip(at, digits)
    if end == at or (number < 3 and words.get(end) != '-') { return false }
    at = end + 1
  }

  true
}

pub fn Beam.title(self) -> Text { "Beam {@letter}: the {@building}" }

fn pick(edit rng: Rng, words: [Text]) -> Text { words[rng.below(words.size)] }

spec fn has_each_link(links: [Size]) -> Bool {
  every link in 1..=links.size {
    any i in 0..links.size { links[i] == link }
  }
}

// Somewhere the links go up, and somewhere they go down.
spec fn is_out_of_order(links: [Size]) -> Bool {
  (any i in 1..links.size { links[i - 1] < links[i] })
    and any i in 1..links.size { links[i - 1] > links[i] }
}

// The letters mustn't run along the chain in either direction. With two beams, that can't be
// helped.
fn shuffled_links(edit rng: Rng, count: BeamCount) -> List<Size> {
  claim result.size == count and has_each_link(result)
  claim count == 2 or is_out_of_order(result)

  var links: List<Size> = List.filled_by(count, i => i + 1)
  loop {
    rng.shuffle(edit links)
    if count == 2 or not (links.is_sorted() or links.reversed().is_sorted()) { return links }
  }
}
