// Gives tests a whole puzzle.
import ./forest { Plan }
import ./puzzle { Puzzle, Seed }

pub fn invented(seed: Seed, plan: Plan) -> Puzzle {
  Puzzle.invent(seed, plan) else panic("the search gave up")
}
