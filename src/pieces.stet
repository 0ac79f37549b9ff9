// Cuts an ancient oak into pieces that fit across a sheet.
import ./chain { Tree }
import ./strips { Strip }

// An oak with fewer rings is printed whole.
pub const min_ancient_rings = 100

pub const max_piece_rings = 50

pub fn piece_count(rings: Size) -> Size {
  if rings < min_ancient_rings { 0 } else { rings.ceil_div(max_piece_rings) }
}

// The year after a strip's newest ring.
pub spec fn end_year(tree: Tree) -> Int { tree.first_year + tree.strip.widths.size }

// Each of the piece's rings is the one that the oak grew in the same year.
pub spec fn is_cut_from(piece: Tree, oak: Tree) -> Bool {
  oak.first_year <= piece.first_year
    and end_year(piece) <= end_year(oak)
    and every ring, width in piece.strip.widths {
      width == oak.strip.widths[piece.first_year - oak.first_year + ring]
    }
}

// The pieces run from the oak's bark to its oldest ring, with no year lost or doubled.
pub spec fn make_up(pieces: [Tree], oak: Tree) -> Bool {
  pieces.size > 0
    and end_year(pieces[0]) == end_year(oak)
    and pieces[pieces.size - 1].first_year == oak.first_year
    and (every i in 1..pieces.size { end_year(pieces[i]) == pieces[i - 1].first_year })
    and every piece in pieces { is_cut_from(piece, oak) }
}

// Returns the pieces from the bark inward, or no pieces if the oak isn't ancient. Each is a strip
// of its own, so its rings are judged against its own widest.
pub fn pieces_of(oak: Tree) -> List<Tree> {
  spec rings = oak.strip.widths.size
  claim if rings < 100 { result.is_empty() } else { make_up(result, oak) }

  // No piece has over 50 rings, and one piece fewer couldn't hold them all.
  claim every piece in result { piece.strip.widths.size <= 50 }
  claim (result.size - 1) * 50 < rings

  // Their lengths differ by one at most, and the longer ones come first.
  claim every j in 0..result.size {
    every i in 0..j {
      0 <= result[i].strip.widths.size - result[j].strip.widths.size <= 1
    }
  }

  count = piece_count(oak.strip.size())
  if count == 0 { return [] }
  shortest = oak.strip.size() / count
  longer_pieces = oak.strip.size() % count
  var pieces = List<Tree>(), end: Int = oak.strip.size()
  for at in 0..count {
    invariant pieces.size == at and end == (count - at) * shortest + max(longer_pieces - at, 0)
    invariant every i, piece in pieces {
      is_cut_from(piece, oak)
        and piece.strip.widths.size == shortest + if i < longer_pieces { 1 } else { 0 }
    }

    invariant every i in 1..at { end_year(pieces[i]) == pieces[i - 1].first_year }
    invariant if at > 0 {
      end_year(pieces[0]) == end_year(oak) and pieces[at - 1].first_year == oak.first_year + end
    }

    start = end - if at < longer_pieces { shortest + 1 } else { shortest }
    pieces.push(Tree {
      first_year: oak.first_year + start,
      strip: Strip(copy oak.strip.widths[start..end]),
    })

    end = start
  }

  pieces
}
