// A carry is a dry stretch as a hiker meets it, with a name for each end.
import ../share/miles { Mile, Span }
import ../share/walks { Direction, Walk }
import ./conditions { Condition }
import ./state { Trail }
import ./stretches { Source }

pub type Landmark = spring(Text) | trail_end(Text) | hiker
pub data Stop { mile: Mile, landmark: Landmark }

// `unknown_springs` is how many it passes that may or may not have water.
pub data Carry { from: Stop, to: Stop, length: Mile, is_longest: Bool, unknown_springs: Int }

pub fn ahead(walk: Walk, trail: Trail, springs: [Condition]) -> List<Carry> {
  describe(stretches.ahead(walk, trail.length, springs.map(source)), walk.direction, trail, springs)
}

pub fn end_to_end(trail: Trail, springs: [Condition]) -> List<Carry> {
  describe(stretches.within(trail.span(), springs.map(source)), :northbound, trail, springs)
}

fn source(condition: Condition) -> Source {
  Source { mile: condition.spring.details.mile, status: condition.status }
}

fn describe(
  spans: [Span],
  direction: Direction,
  trail: Trail,
  springs: [Condition],
) -> List<Carry> {
  longest = stretches.longest(spans)
  unknown = springs.map(source).filter(it => it.status is :unknown)
  spans.map(span => {
    (from, to) = if direction is :northbound {
      (span.south, span.north)
    } else {
      (span.north, span.south)
    }

    Carry {
      from: stop_at(from, trail, springs),
      to: stop_at(to, trail, springs),
      length: span.length(),
      is_longest: longest == span,
      unknown_springs: unknown.count(it => span.south < it.mile < span.north),
    }
  })
}

fn stop_at(mile: Mile, trail: Trail, springs: [Condition]) -> Stop {
  water = springs.first_where(it => source(it) == Source { mile, status: :flowing })
  landmark: Landmark = match water {
    some(condition) => :spring(condition.spring.details.name)
    none if mile == 0 => :trail_end(trail.south_end)
    none if mile == trail.length => :trail_end(trail.north_end)
    none => :hiker
  }

  Stop { mile, landmark }
}
