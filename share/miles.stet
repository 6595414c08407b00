// Places and distances on the trail. They're whole tenths of a mile, so nothing is ever rounded.

pub type Miles = Decimal(1)

// A place, given by how far it is from the trail's south end.
pub type Mile = Miles where 0 <= it <= 9_999.9, "Enter a mile from 0 to 9999.9."

pub fn parse(text: Str) -> Mile? {
  if text.has('e') or text.has('E') { return none }  // `Miles.read` would take 1e2 for 100.
  Mile.of(try Miles.read(text.trim()))
}

// A piece of the trail, which may be a single place.
pub data Span { south: Mile, north: Mile } where south <= north

pub const anywhere = Span { south: 0, north: 9_999.9 }

pub fn Span.at(mile: Mile) -> Span { Span { south: mile, north: mile } }
pub fn Span.between(a: Mile, b: Mile) -> Span { Span { south: min(a, b), north: max(a, b) } }

pub fn Span.length(self) -> Mile {
  claim @south + result == @north

  @north - @south
}

pub fn Span.has(self, mile: Mile) -> Bool { @south <= mile <= @north }

pub fn Span.overlap(self, other: Span) -> Span? {
  (south, north) = (max(@south, other.south), min(@north, other.north))
  if south <= north { Span { south, north } } else { none }
}
