// A strip is a piece of the trail with all that's drawn on it.
import server/backend { Now, User }
import ../share/miles { Mile, Span }
import ../share/walks { Direction }
import ./carries { Carry }
import ./conditions { Condition }
import ./itinerary
import ./reports { Posted }
import ./state { State }
import ./trail
import ./water { Status }

pub data Pin { key id: Text, name: Text, mile: Mile, status: Status }

// The last carry may run on past the end of `span`.
pub data Strip {
  span: Span,
  direction: Direction,
  carries: List<Carry>,
  pins: List<Pin>,
  closures: List<Span>,
}

pub fn Strip.new(
  span: Span,
  direction: Direction,
  carried: List<Carry>,
  springs: [Condition],
  posted: [Posted],
) -> Strip {
  Strip {
    span,
    direction,
    carries: carried,
    pins: springs.map(condition => Pin(condition)).filter(pin => span.has(pin.mile)),
    closures: posted
      .filter(it => it.finding is :closure(_))
      .filter_map(it => it.span.overlap(span)),
  }
}

fn Pin.new(condition: Condition) -> Pin {
  Condition { spring, status, .. } = condition
  Pin { id: spring.id, name: spring.details.name, mile: spring.details.mile, status }
}

export query whole_trail(user: User, db: State, now: Now) -> Strip {
  (described, calendar) = (trail.saved(db), trail.calendar(db, now))
  springs = conditions.of_listed(db, user, calendar)
  posted = itinerary.notices(db, user, calendar)
  Strip(described.span(), :northbound, carries.end_to_end(described, springs), springs, posted)
}
