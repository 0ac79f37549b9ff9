import ./sketches { older_piece, sketch, sketched_beam, younger_piece }

fn tree(first_year: Year, rings: Str) -> Tree { Tree { first_year, strip: sketch(rings) } }

fn living() -> Tree { tree(2000, "WW.W..") }

test "a beam that fits in one place makes a chain" {
  chain = Chain.checked([living(), tree(1999, "mWW.W.")], 5) else panic("it's fair")
  expect chain.trees.map(each_tree => each_tree.last_year()) == [2005, 2004]
  expect shared_years(chain.trees[0], chain.trees[1]) == 5
}

test "a repeating stretch fits in a second place" {
  trees = [tree(2000, "W.W.W."), tree(1998, "W.W.W.")]
  expect misleading_alignments(trees, 4) == [
    Misleading { upper_year: 2000, lower_year: 1998, rings: 6 },
    Misleading { upper_year: 2002, lower_year: 1998, rings: 4 },
  ]
  expect Chain.checked(trees, 4) is none
}

test "a wrong alignment counts from exactly the minimum overlap" {
  trees = [tree(2000, "...WW.W"), tree(1900, "WW.Wmmm")]
  false_match = Misleading { upper_year: 2003, lower_year: 1900, rings: 4 }
  expect misleading_alignments(trees, 4).has(false_match)
  expect not misleading_alignments(trees, 5).has(false_match)
}

test "a near miss misleads too" {
  expect misleading_alignments([living(), tree(1900, "WW.W.W")], 6).size == 1
}

test "trees that aren't neighbours are compared too" {
  expect misleading_alignments([living(), tree(1900, "..W.WW"), tree(1800, "WW.W..")], 6)
    == [Misleading { upper_year: 2000, lower_year: 1800, rings: 6 }]
}

test "rings of the same year have to match" {
  expect Chain.checked([living(), tree(1999, "mWW.Wm")], 5) is none
}

test "a beam has to reach the tree ahead of it, and be felled earlier" {
  expect Chain.checked([living(), tree(1999, "mWW.W.")], 6) is none
  expect Chain.checked([living(), tree(1900, "..W.WW")], 6) is none
  expect Chain.checked([living(), living()], 6) is none
}

test "a beam that fits under two strips is refused, though both give its true years" {
  trees = [tree(2000, "Wm.W.W"), tree(1999, "WWm.W."), tree(1998, "WWWm.W")]
  expect Chain.checked(trees, 5) is not none

  // The last beam shares four years with the living tree.
  expect misleading_alignments(trees, 4) == []
  expect Chain.checked(trees, 4) is none
}

fn ancient(older: Str, younger: Str, buried: Str) -> List<Tree> {
  [tree(1900, older + younger), tree(1910 - buried.size, buried)]
}

test "an ancient oak's chain has its pieces, from the bark inward" {
  chain =
    Chain.checked(ancient(older_piece, younger_piece, sketched_beam), 10) else panic("it's fair")
  expect chain.pieces.map(piece => piece.first_year) == [1950, 1900]
  expect chain.pieces.map(piece => piece.strip.widths)
    == [sketch(younger_piece).widths, sketch(older_piece).widths]
}

// Returns what misleads on these trees' loose pieces, which have to be fair once they're taped.
fn misleading_until_taped(trees: [Tree]) -> List<Misleading> {
  if not misleading_alignments(trees, 10).is_empty() { panic("the taped oak misleads too") }
  misleading_alignments(with_loose_pieces(trees), 10)
}

test "a beam that fits at a loose piece's cut end is refused" {
  trees = ancient(older_piece, older_piece[..10] + younger_piece[10..], sketched_beam)
  expect misleading_until_taped(trees)
    .has(Misleading { upper_year: 1900, lower_year: 1950, rings: 10 })
  expect Chain.checked(trees, 10) is none
}

test "a piece that fits under another is refused" {
  trees = ancient(older_piece, older_piece[40..] + younger_piece[10..], sketched_beam)
  expect misleading_until_taped(trees)
    .has(Misleading { upper_year: 1950, lower_year: 1940, rings: 10 })
  expect Chain.checked(trees, 10) is none
}

test "a piece with no wide ring is refused, since its middling rings would look wide" {
  trees = ancient(older_piece, younger_piece.replace("W", "m"), sketched_beam)
  expect misleading_until_taped(trees)
    .has(Misleading { upper_year: 1950, lower_year: 1950, rings: 50 })
  expect Chain.checked(trees, 10) is none
}
