// Surveys the saved springs and closures, for the strips of trail that are drawn.
import time { Date }
import server/backend { Now, User }
import ../share/carries { Ends }
import ../share/miles { Mile, Span }
import ../share/pins { Pin }
import ../share/surveys { Strip, Survey }
import ../share/water { Calendar }
import ./conditions { Condition }
import ./rulings
import ./state { State, Trail }
import ./trail

// Whether the strip has a pin for each spring that's on it, with its status, and no others.
pub spec fn has_pins_for(strip: Strip, springs: [Condition]) -> Bool {
  opaque

  (every pin in strip.survey().pins {
    strip.span().south <= pin.mile <= strip.span().north and any it in springs { marks(pin, it) }
  })
    and every it in springs {
      if strip.span().south <= it.spring.details.mile <= strip.span().north {
        any pin in strip.survey().pins { marks(pin, it) }
      }
    }
}

// Whether the strip has the part of each uncleared closure that's on it, and no others.
pub spec fn has_the_closures(strip: Strip, db: State) -> Bool {
  opaque

  (every part in strip.survey().closures {
    any closed: Span {
      rulings.is_closed(closed, db) and is_part_of(part, closed, strip.span())
    }
  })
    and every closed: Span {
      if rulings.is_closed(closed, db)
          and closed.south <= strip.span().north
          and strip.span().south <= closed.north {
        any part in strip.survey().closures { is_part_of(part, closed, strip.span()) }
      }
    }
}

spec fn is_part_of(part: Span, closed: Span, drawn: Span) -> Bool {
  part.south == max(closed.south, drawn.south) and part.north == min(closed.north, drawn.north)
}

spec fn marks(pin: Pin, condition: Condition) -> Bool {
  Condition { spring, status, is_in_closure, .. } = condition
  pin == Pin {
    ..pin,
    id: spring.id,
    name: spring.details.name,
    mile: spring.details.mile,
    status,
    is_in_closure,
  } and pin.latest == condition.sighting()
}

pub spec fn is_survey_of(whole: Survey, springs: [Condition]) -> Bool {
  whole.pins.size == springs.size
    and every i in 0..springs.size { marks(whole.pins[i], springs[i]) }
}

pub fn survey(
  described: Trail,
  calendar: Calendar,
  springs: [Condition],
  closed: [Span],
) -> Survey {
  claim is_survey_of(result, springs) and result.closures == closed and result.calendar == calendar
  claim result.trail == ends_of(described)

  Survey {
    calendar,
    trail: ends_of(described),
    span: described.span(),
    pins: springs.map(pin_for),
    closures: closed,
  }
}

pub fn ends_of(described: Trail) -> Ends {
  claim result.south_end == described.south_end
    and result.north_end == described.north_end
    and result.length == described.length

  Trail { south_end, north_end, length, .. } = described
  Ends { south_end, north_end, length }
}

pub fn pin_for(condition: Condition) -> Pin {
  claim marks(result, condition)

  Condition { spring, status, is_in_closure, .. } = condition
  Pin {
    id: spring.id,
    name: spring.details.name,
    mile: spring.details.mile,
    status,
    is_in_closure,
    latest: condition.sighting(),
  }
}

// Whether each stretch ends at an end of the trail, or at water that's vouched for and isn't
// closed.
pub spec fn counts_on_sure_water(strip: Strip, db: State, calendar: Calendar) -> Bool {
  every carry in strip.carries {
    if carry.to.landmark is :spring(_) {
      conditions.is_vouched_for(carry.to.mile, db, calendar)
        and not rulings.is_closed_at(carry.to.mile, db)
    } else {
      carry.to.mile == 0 or db.trail?.length == carry.to.mile
    }
  }
}

// Whether all the water that the survey has on any day is vouched for then, and isn't closed.
pub spec fn stays_true(kept: Survey, db: State, calendar: Calendar) -> Bool {
  opaque

  every day: Date {
    every mile: Mile {
      if kept.has_water_on(day, mile) {
        conditions.is_vouched_for(mile, db, Calendar {
          ..calendar,
          today: max(calendar.today, day),
        }) and not rulings.is_closed_at(mile, db)
      }
    }
  }
}

pub proof fn strip_is_drawn_rightly(strip: Strip, whole: Survey, springs: [Condition], db: State) {
  require rulings.are_the_closures(whole.closures, db)
  require is_survey_of(whole, springs) and strip.survey().is_part_of(whole)

  claim has_pins_for(strip, springs)
  claim has_the_closures(strip, db)
}

// What a pin says of a spring is so in the saved rows, today and on any later day.
pub proof fn pins_are_true(whole: Survey, springs: [Condition], db: State) {
  require is_survey_of(whole, springs) and conditions.are_all_judged(springs, db, whole.calendar)

  claim stays_true(whole, db, whole.calendar)
  claim every pin in whole.pins {
    if pin.is_dependable() {
      conditions.is_vouched_for(pin.mile, db, whole.calendar)
        and not rulings.is_closed_at(pin.mile, db)
    }
  }
}

pub proof fn a_part_stays_true(part: Survey, whole: Survey, db: State) {
  require part.is_part_of(whole) and stays_true(whole, db, whole.calendar)

  claim stays_true(part, db, whole.calendar)
}

export query whole_trail(user: User, db: State, now: Now) -> Strip {
  claim succeeds == (db.trail is not none)
  claim if succeeds and db.trail is some(whole) {
    result.span().south == 0
      and result.span().north == whole.length
      and any judged: List<Condition> {
        conditions.are_all_judged(judged, db, trail.calendar(db, now))
          and carries.are_end_to_end(result.carries, ends_of(whole), judged.map(pin_for))
          and has_pins_for(result, judged)
      }
  }

  claim if succeeds { has_the_closures(result, db) }
  claim if succeeds {
    result.survey().calendar == trail.calendar(db, now)
      and counts_on_sure_water(result, db, result.survey().calendar)
      and stays_true(result.survey(), db, result.survey().calendar)
  }

  (described, calendar) = (trail.saved(db), trail.calendar(db, now))
  closed = rulings.closures(db)
  springs = conditions.of_listed(db, user, calendar, closed)
  surveyed = survey(described, calendar, springs, closed)
  strip = surveyed.end_to_end()
  proof strip_is_drawn_rightly(strip, surveyed, springs, db)
  proof pins_are_true(surveyed, springs, db)
  proof a_part_stays_true(strip.survey(), surveyed, db)
  strip
}
