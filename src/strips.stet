// A strip is a piece of the trail with all that's drawn on it.
import server/backend { Now, User }
import ../share/miles { Mile, Span }
import ../share/walks { Direction }
import ./carries { Carry }
import ./conditions { Condition }
import ./itinerary
import ./reports { Posted }
import ./state { State }
import ./trail { Calendar }
import ./water { Status }

pub data Pin { key id: Text, name: Text, mile: Mile, status: Status, is_in_closure: Bool }

// The last carry may run on past the end of `span`.
pub data Strip {
  span: Span,
  direction: Direction,
  carries: List<Carry>,
  pins: List<Pin>,
  closures: List<Span>,
}

// Whether the strip has a pin for each spring that's on it, with its status, and no others.
pub spec fn Strip.has_pins_for(self, springs: [Condition]) -> Bool {
  (every pin in @pins {
    @span.south <= pin.mile <= @span.north and any it in springs { marks(pin, it) }
  })
    and every it in springs {
      if @span.south <= it.spring.details.mile <= @span.north {
        any pin in @pins { marks(pin, it) }
      }
    }
}

// Whether the strip has the part of each closure that's on it, and no others.
pub spec fn Strip.has_closures_for(self, posted: [Posted]) -> Bool {
  (every part in @closures {
    any it in posted { is_part_of(part, it, @span) }
  })
    and every it in posted {
      if it.finding is :closure(_)
          and it.span.south <= @span.north
          and @span.south <= it.span.north {
        any part in @closures { is_part_of(part, it, @span) }
      }
    }
}

spec fn is_part_of(part: Span, report: Posted, drawn: Span) -> Bool {
  report.finding is :closure(_)
    and part.south == max(report.span.south, drawn.south)
    and part.north == min(report.span.north, drawn.north)
}

spec fn marks(pin: Pin, condition: Condition) -> Bool {
  Condition { spring, status, is_in_closure, .. } = condition
  pin == Pin {
    id: spring.id,
    name: spring.details.name,
    mile: spring.details.mile,
    status,
    is_in_closure,
  }
}

pub fn Strip.new(
  span: Span,
  direction: Direction,
  carried: List<Carry>,
  springs: [Condition],
  posted: [Posted],
) -> Strip {
  claim result.span == span and result.direction == direction and result.carries == carried
  claim result.has_pins_for(springs) and result.has_closures_for(posted)

  Strip {
    span,
    direction,
    carries: carried,
    pins: springs.map(condition => Pin(condition)).filter(pin => span.has(pin.mile)),
    closures: posted
      .filter(it => it.finding is :closure(_))
      .filter_map(it => it.span.overlap(span)),
  }
}

fn Pin.new(condition: Condition) -> Pin {
  Condition { spring, status, is_in_closure, .. } = condition
  Pin { id: spring.id, name: spring.details.name, mile: spring.details.mile, status, is_in_closure }
}

// Whether each stretch ends at an end of the trail, or at water that's vouched for and isn't
// closed.
pub spec fn counts_on_sure_water(strip: Strip, db: State, calendar: Calendar) -> Bool {
  every carry in strip.carries {
    if carry.to.landmark is :spring(_) {
      conditions.is_vouched_for(carry.to.mile, db, calendar)
        and not conditions.is_closed_at(carry.to.mile, db)
    } else {
      carry.to.mile == 0 or db.trail?.length == carry.to.mile
    }
  }
}

export query whole_trail(user: User, db: State, now: Now) -> Strip {
  claim succeeds == (db.trail is not none)
  claim if succeeds and db.trail is some(whole) {
    result.span.south == 0 and result.span.north == whole.length and any judged: List<Condition> {
      conditions.are_all_judged(judged, db, trail.calendar(db, now))
        and carries.are_end_to_end(result.carries, whole, judged)
        and result.has_pins_for(judged)
    }
  }

  claim if succeeds {
    any notices: List<Posted> {
      itinerary.are_the_notices(notices, db, trail.calendar(db, now))
        and result.has_closures_for(notices)
    }
  }

  claim if succeeds { counts_on_sure_water(result, db, trail.calendar(db, now)) }

  (described, calendar) = (trail.saved(db), trail.calendar(db, now))
  springs = conditions.of_listed(db, user, calendar)
  posted = itinerary.notices(db, user, calendar)
  Strip(described.span(), :northbound, carries.end_to_end(described, springs), springs, posted)
}
