// The lemmas that the claims about a hiker's days rest on.
part of itinerary

proof fn each_thing_in_reach_is_met(
  walk: Walk,
  springs: [Condition],
  notices: Notices,
  things: [Placed<Subject>],
  met: [Placed<Subject>],
) {
  require every thing in things { thing.span == place_of(thing.item) }
  require every subject: Subject {
    things.count(it => it.item == subject)
      == subjects_of(springs, notices).count(it => it == subject)
  }

  require is_permutation(met, things.filter(thing => walk.comes_to(thing.span)))

  claim every thing in met { thing.span == place_of(thing.item) }
  claim every subject: Subject {
    met.count(it => it.item == subject)
      == if walk.comes_to(place_of(subject)) {
        subjects_of(springs, notices).count(it => it == subject)
      } else {
        0
      }
  }
}

pub proof fn water_in_reach_has_a_note(
  plan: [Day],
  walk: Walk,
  length: Mile,
  springs: [Condition],
  notices: Notices,
  spring: Condition,
) {
  require is_itinerary(plan, walk, length, springs, notices) and springs.has(spring)

  spec mile = spring.spring.details.mile
  claim if spring.is_dependable()
      and mile <= length
      and 0 <= walk.distance_to(mile) <= walk.pace * walk.days {
    any day in plan {
      any note in day.notes { note.is_water_at(mile) }
    }
  }

  if mile <= length and 0 <= walk.distance_to(mile) <= walk.pace * walk.days {
    number = walk.day_reaching(walk.distance_to(mile))
    prove is_met_on(number, walk, :spring(spring))
    prove any note in plan[number - 1].notes { note.subject == Subject.spring(spring) }
  }
}

pub proof fn the_uncleared_have_notes(
  plan: [Day],
  walk: Walk,
  length: Mile,
  springs: [Condition],
  notices: Notices,
  db: State,
  calendar: Calendar,
) {
  require walk.mile <= length and is_itinerary(plan, walk, length, springs, notices)
  require are_the_notices(notices, walk.coming(length), db, calendar)

  claim warns_of_the_uncleared(plan, walk.coming(length), db)

  prove every it in notices.obstacles {
    if it.deciding.span.overlap(walk.coming(length)) is not none and not it.is_cleared {
      any day in plan {
        any note in day.notes { note.warns_of(it.id) }
      }
    }
  } by {
    an_obstacle_in_reach_has_a_note(plan, walk, length, springs, notices, it)
  }

  prove every id: Text {
    if rulings.is_uncleared(id, db) and rulings.lasts_in(walk.coming(length), id, db) {
      any day in plan {
        any note in day.notes { note.warns_of(id) }
      }
    }
  } by {
    obstacles.the_uncleared_are_news(notices.obstacles, walk.coming(length), db, calendar, id)
  }
}

proof fn an_obstacle_in_reach_has_a_note(
  plan: [Day],
  walk: Walk,
  length: Mile,
  springs: [Condition],
  notices: Notices,
  obstacle: Obstacle,
) {
  require is_itinerary(plan, walk, length, springs, notices) and notices.obstacles.has(obstacle)

  spec span = obstacle.deciding.span
  spec is_ahead = walk.mile <= length and span.overlap(walk.coming(length)) is not none
  claim if is_ahead and not obstacle.is_cleared {
    any day in plan {
      any note in day.notes { note.warns_of(obstacle.id) }
    }
  }

  if is_ahead and walk.distance_into(span) is some(distance) {
    number = walk.day_reaching(distance)
    prove is_met_on(number, walk, :obstacle(obstacle))
    prove any note in plan[number - 1].notes { note.subject == Subject.obstacle(obstacle) }
  }
}

pub proof fn closed_days_say_so(
  plan: [Day],
  walk: Walk,
  length: Mile,
  springs: [Condition],
  notices: Notices,
  db: State,
  calendar: Calendar,
) {
  require walk.mile <= length and is_itinerary(plan, walk, length, springs, notices)
  require are_the_notices(notices, walk.coming(length), db, calendar)

  claim warns_on_each_closed_day(plan, db)

  prove every done, day in plan {
    every id: Text {
      every span: Span {
        if rulings.closes(id, span, db) and day.walks_in(span) { day.says_closed(span) }
      }
    }
  } by {
    obstacles.closures_are_news(notices.obstacles, walk.coming(length), db, calendar, id, span)
    a_closed_day_says_so(plan, walk, length, springs, notices, done, span)
  }
}

proof fn a_closed_day_says_so(
  plan: [Day],
  walk: Walk,
  length: Mile,
  springs: [Condition],
  notices: Notices,
  done: Int,
  span: Span,
) {
  require walk.mile <= length and is_itinerary(plan, walk, length, springs, notices)
  require 0 <= done < plan.size

  spec day = plan[done]
  claim if day.walks_in(span) { span.overlap(walk.coming(length)) is not none }
  claim every it in notices.obstacles {
    if it.closes(span) and day.walks_in(span) { day.says_closed(span) }
  }

  prove every it in notices.obstacles {
    if is_met_on(day.number, walk, :obstacle(it)) {
      any note in day.notes { note.subject == Subject.obstacle(it) }
    }
  }
}
