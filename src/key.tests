import ./chain { Chain }
import ./forest { Plan }
import ./puzzle { Beam }
import ./samples { invented }
import ./sketches { sketch }

test "the key of a tiny puzzle, worked by hand" {
  trees: List<Tree> = [
    Tree { first_year: 2000, strip: sketch("WW.W..") },
    Tree { first_year: 1999, strip: sketch("mWW.W.") },
  ]
  chain = Chain.checked(trees, 5) else panic("it's fair")
  puzzle = Puzzle {
    seed: 3,
    town: "Fernwick",
    chain,
    beams: [Beam { letter: 'A', building: "Mill", link: 1 }],
  }

  key = draw(puzzle, :a4, "--seed 3")
  expect key.contains(">The living oak, sampled 2005<")
  expect key.contains(">Beam A: the Mill, felled 2004<")
  expect key.contains(">Under ring 1 of the oak: 2005 − 1 = 2004<")
  expect key.contains(">6 rings from 1999, with an overlap of 5<")
}

test "the key has every tree, and every beam's felling year" (seed: u32, plan: Plan) {
  puzzle = invented(seed, plan)
  key = draw(puzzle, :a4, "").replace("&#39;", "'")  // The Weaver's Loft is escaped.
  expect key.count("class='rings'") == plan.beams + 1
  for beam in puzzle.beams {
    expect key.count("{beam.title()}, felled {puzzle.tree_of(beam).last_year()}<") == 1
  }
}
