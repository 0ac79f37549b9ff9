// Lets tests write a strip as text: W is a wide ring, m a middling one and . a narrow one.
import ./strips { Strip, Width }

table width_of(ring: u8) -> Width {
  'W'  => 100
  'm'  => 60
  '.'  => 25
  else => panic("a sketch has only W, m and .")
}

pub fn sketch(rings: Str) -> Strip { Strip(rings.bytes.map(ring => width_of(ring))) }

// An ancient oak's two pieces, and a beam whose last 10 rings are the oak's oldest. They're fair.
pub const older_piece = ".mmmW.W.W.W.mW....mWWWm..WWW..mm...W.W.WWmWWWW..W."
pub const younger_piece = "....WmWWmm.W...WWWm.WWWWmWWm..W..WW..WmW.Wm.mWWmWW"
pub const sketched_beam = "WWmWWW.Wm...WW....WWm...m.WWmW.mW..mmmW.W.W."
