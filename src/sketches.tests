// Lets tests write a strip as text: W is a wide ring, m a middling one and . a narrow one.
import ./strips { Strip, Width }

table width_of(ring: u8) -> Width {
  'W'  => 100
  'm'  => 60
  '.'  => 25
  else => panic("a sketch has only W, m and .")
}

pub fn sketch(rings: Str) -> Strip { Strip(rings.bytes.map(ring => width_of(ring))) }
