// What the claims about a hiker's days say. None of this runs.
part of itinerary

// Whether `plan` is the hiker's coming days, with each spring and notice that they'll come to.
pub spec fn is_itinerary(
  plan: [Day],
  walk: Walk,
  length: Mile,
  springs: [Condition],
  notices: Notices,
) -> Bool {
  left = if walk.direction is :northbound { length - walk.mile } else { walk.mile }

  // The days stop early only at the trail's end, and don't go on after it.
  1 <= plan.size <= walk.days
    and (plan.size == walk.days or walk.pace * plan.size >= left)
    and (plan.size == 1 or walk.pace * (plan.size - 1) < left)
    and (every done, day in plan {
      day.number == done + 1
        and walk.distance_to(day.from) == walk.pace * done
        and walk.distance_to(day.to) == min(walk.pace * day.number, left)
        and has_days_notes(day, walk, subjects_of(springs, notices))
        and has_days_closures(day, walk, notices.obstacles)
        and every note in day.notes { is_right(note, walk) }
    })
}

// The day has what the hiker first meets on it, once each, and nearest first.
spec fn has_days_notes(day: Day, walk: Walk, subjects: [Subject]) -> Bool {
  (every subject: Subject {
    day.notes.count(note => note.subject == subject)
      == if is_met_on(day.number, walk, subject) { subjects.count(it => it == subject) } else { 0 }
  }) and are_nearest_first(day.notes)
}

spec fn has_days_closures(day: Day, walk: Walk, known: [Obstacle]) -> Bool {
  every span: Span {
    day.still_closed.has(span)
      == (day.number > 1 and (any it in known { it.closes(span) }) and match walk.direction {
        :northbound => span.south <= day.from < span.north
        :southbound => span.south < day.from <= span.north
      })
  }
}

spec fn are_nearest_first(notes: [Note]) -> Bool {
  every j in 0..notes.size {
    every i in 0..j { notes[i].distance <= notes[j].distance }
  }
}

spec fn subjects_of(springs: [Condition], notices: Notices) -> [Subject] {
  springs.map(it => Subject.spring(it))
    + notices.obstacles.map(it => Subject.obstacle(it))
    + notices.tips.map(it => Subject.tip(it))
}

spec fn is_met_on(day: Int, walk: Walk, subject: Subject) -> Bool {
  walk.distance_into(place_of(subject)) is some(distance)
    and distance <= walk.pace * day
    and (day == 1 or distance > walk.pace * (day - 1))
}

// Whether the note has the right distance.
pub spec fn is_right(note: Note, walk: Walk) -> Bool {
  walk.distance_into(place_of(note.subject)) == some(note.distance)
}

spec fn place_of(subject: Subject) -> Span {
  match subject {
    :spring(it) => Span { south: it.spring.details.mile, north: it.spring.details.mile }
    :obstacle(it) => it.deciding.span
    :tip(it) => it.span
  }
}

pub spec fn are_the_notices(notices: Notices, span: Span, db: State, calendar: Calendar) -> Bool {
  obstacles.are_the_news(notices.obstacles, span, db, calendar)
    and tips.are_the_current(notices.tips, db, calendar)
}

pub spec fn Note.is_water_at(self, mile: Mile) -> Bool {
  @subject is :spring(it) and it.is_dependable() and it.spring.details.mile == mile
}

pub spec fn Note.is_about_one_of(self, springs: [Condition]) -> Bool {
  @subject is :spring(it) and springs.has(it)
}

// ## The harm

// Whether each uncleared tree and closure in `span` has a note, which doesn't say that it's
// cleared.
pub spec fn warns_of_the_uncleared(plan: [Day], span: Span, db: State) -> Bool {
  opaque

  every id: Text {
    if rulings.is_uncleared(id, db) and rulings.lasts_in(span, id, db) {
      any day in plan {
        any note in day.notes { note.warns_of(id) }
      }
    }
  }
}

spec fn Note.warns_of(self, id: Str) -> Bool {
  @subject is :obstacle(it) and it.id == id and not it.is_cleared
}

// Whether each day that walks some of an uncleared closure says that it's closed.
pub spec fn warns_on_each_closed_day(plan: [Day], db: State) -> Bool {
  opaque

  every day in plan {
    every id: Text {
      every span: Span {
        if rulings.closes(id, span, db) and day.walks_in(span) { day.says_closed(span) }
      }
    }
  }
}

// Whether the hiker walks some of `span` on this day. Leaving its end at dawn doesn't count.
spec fn Day.walks_in(self, span: Span) -> Bool {
  if @from < @to {
    @from < span.north and span.south <= @to
  } else {
    @to < @from and span.south < @from and @to <= span.north
  }
}

spec fn Day.says_closed(self, span: Span) -> Bool {
  @still_closed.has(span)
    or any note in @notes { note.subject is :obstacle(it) and it.closes(span) }
}
