import ./forest { BeamRings, OakRings }

test "each buried tree is one beam, with a letter and a building of its own" (
  seed: Seed,
  plan: Plan,
) {
  beams = Puzzle.invent(seed, plan).beams
  expect beams.map(beam => Int(beam.link)).sorted() == List.filled_by(plan.beams, i => Int(i + 1))
  expect Set.of(beams.map(beam => beam.letter)).size == plan.beams
  expect Set.of(beams.map(beam => beam.building)).size == plan.beams
}

test "the letters don't give the order away" {
  var rng = random.new(each(0..50))
  links = shuffled_links(edit rng, 3)
  expect links != [1, 2, 3] and links != [3, 2, 1]
}

// Returns the beams' places in the chain, as a child would see them after sorting by the clue.
fn links_by(puzzle: Puzzle, clue: Clue) -> List<Size> {
  puzzle.beams
    .sorted_by(beam => match clue {
      :letter => Int(beam.letter)
      :building => buildings.find(beam.building) else panic("it's one of the buildings")
      :length => puzzle.tree_of(beam).strip.size()
      :tallest_bar => Int(puzzle.tree_of(beam).strip.widths.max() else panic("a strip has rings"))
    })
    .map(beam => beam.link)
}

type Clue = letter | building | length | tallest_bar

test "sorting the beams by anything but their pattern is no better than a guess" {
  plan = Plan { beams: 3, min_overlap: 20, sample_year: 2026 }
  puzzles = List.filled_by(240, seed => Puzzle.invent(seed, plan))
  for clue in Clue.all {
    var counts = Map<List<Size>, Int>()
    for puzzle in puzzles { counts.increment(links_by(puzzle, clue)) }

    // Three beams have six orders, and the letters avoid two of them.
    orders = if clue == :letter { 4 } else { 6 }
    expect counts.size == orders
    expect counts.values().all(count => count < 2 * puzzles.size / orders)
    if clue == :letter {
      expect not counts.has([1, 2, 3]) and not counts.has([3, 2, 1])
    }
  }
}

test "a seed repeats its puzzle, and another seed doesn't" {
  plan = Plan { beams: 6, min_overlap: 10, sample_year: 2026 }
  rings = Puzzle.invent(7, plan).chain.living_tree().strip.widths
  expect Puzzle.invent(7, plan).chain.living_tree().strip.widths == rings
  expect Puzzle.invent(8, plan).chain.living_tree().strip.widths != rings
}

test "an ancient oak adds a part to the puzzle's number, and keeps its town" (
  seed: Seed,
  rings: OakRings,
) {
  plan = Plan { beams: 2, min_overlap: 20, sample_year: 2026 }
  expect Puzzle.invent(seed, Plan { ..plan, oak_rings: rings }).label()
    == "{Puzzle.invent(seed, plan).label()}-{rings}"
}

test "a set length adds a last part to the puzzle's number, and keeps its town" (
  seed: Seed,
  oak_rings: OakRings?,
  rings: BeamRings,
) {
  plan = Plan { beams: 2, min_overlap: 20, sample_year: 2026, oak_rings }
  expect Puzzle.invent(seed, Plan { ..plan, beam_rings: rings }).label()
    == "{Puzzle.invent(seed, plan).label()}-r{rings}"
}

fn rings_of(puzzle: Puzzle) -> List<List<Int>> {
  puzzle.chain.trees.map(tree => tree.strip.widths.map(width => Int(width)))
}

test "puzzles with the same label have the same strips, whatever options made them" (
  seed: Seed,
  plan: Plan,
  other: Plan,
) {
  puzzle = Puzzle.invent(seed, plan)
  for twin in [
    Puzzle.invent(seed / 2, plan),
    Puzzle.invent(seed, other),
    Puzzle.invent(seed, Plan { ..plan, beams: other.beams }),
    Puzzle.invent(seed, Plan { ..plan, min_overlap: other.min_overlap }),
    Puzzle.invent(seed, Plan { ..plan, sample_year: other.sample_year }),
    Puzzle.invent(seed, Plan { ..plan, oak_rings: other.oak_rings }),
    Puzzle.invent(seed, Plan { ..plan, beam_rings: other.beam_rings }),
  ] {
    expect (twin.label() == puzzle.label())
      == (rings_of(twin) == rings_of(puzzle) and twin.beams == puzzle.beams)
  }
}
