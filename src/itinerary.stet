// The coming days' notes, in the order that a hiker will walk past them.
import server/backend { User }
import ../share/miles { Mile, Miles, Span }
import ../share/walks { Placed, Walk }
import ../share/water { Calendar }
import ./conditions { Condition }
import ./obstacles { Obstacle }
import ./reports { Posted }
import ./rulings
import ./state { Report, State }

pub type Subject = spring(Condition) | obstacle(Obstacle) | tip(Posted)

// `distance` is from where the hiker stands.
pub data Note { key id: Text, subject: Subject, distance: Mile }

// `still_closed` has the closures that the day walks in, and whose notes are on an earlier day.
pub data Day { key number: Int, from: Mile, to: Mile, still_closed: List<Span>, notes: List<Note> }

pub spec fn Note.is_water_at(self, mile: Mile) -> Bool {
  @subject is :spring(it) and it.is_dependable() and it.spring.details.mile == mile
}

spec fn Note.warns_of(self, id: Str) -> Bool {
  @subject is :obstacle(it) and it.id == id and not it.is_cleared
}

// Whether the hiker walks some of `span` on this day. Leaving its end at dawn doesn't count.
spec fn Day.walks_in(self, span: Span) -> Bool {
  if @from < @to {
    @from < span.north and span.south <= @to
  } else {
    @to < @from and span.south < @from and @to <= span.north
  }
}

spec fn Day.says_closed(self, span: Span) -> Bool {
  @still_closed.has(span)
    or any note in @notes { note.subject is :obstacle(it) and it.closes(span) }
}

pub spec fn Note.is_about_one_of(self, springs: [Condition]) -> Bool {
  @subject is :spring(it) and springs.has(it)
}

// What has a note, besides springs.
pub data Notices { obstacles: List<Obstacle>, tips: List<Posted> }

pub spec fn are_the_notices(posted: Notices, span: Span, db: State, calendar: Calendar) -> Bool {
  obstacles.are_the_news(posted.obstacles, span, db, calendar)
    and are_the_tips(posted.tips, db, calendar)
}

pub fn notices(db: State, user: User, calendar: Calendar, span: Span) -> Notices {
  claim succeeds and are_the_notices(result, span, db, calendar)

  Notices { obstacles: obstacles.news_in(db, user, calendar, span), tips: tips(db, user, calendar) }
}

spec fn is_current_tip(report: Report, calendar: Calendar) -> Bool {
  report.withdrawn_by is none
    and report.finding is :tip(_)
    and calendar.today.day_number() - report.seen_on.day_number() <= calendar.fresh_days
}

// Whether these are all of the tips that aren't stale, once each, and no other reports.
spec fn are_the_tips(posted: [Posted], db: State, calendar: Calendar) -> Bool {
  (every shown in posted {
    reports.is_faithful(shown, db, calendar)
      and db.reports.row(shown.id) is some(report)
      and is_current_tip(report, calendar)
  })
    and (every id: Text {
      if db.reports.row(id) is some(report) and is_current_tip(report, calendar) {
        any shown in posted { shown.id == id }
      }
    })
    and posted.all_distinct(shown => shown.id)
}

fn tips(db: State, user: User, calendar: Calendar) -> List<Posted> {
  claim succeeds and are_the_tips(result, db, calendar)

  // They go through a map so that a proof can tell that none comes twice.
  db.reports
    .all_by(it => it.tip_day)
    .from(Int(calendar.today.day_number()) - calendar.fresh_days)
    .reversed()
    .to_map()
    .map((id, report) => reports.show(db, user, calendar, id, report))
}

// Whether `plan` is the hiker's coming days, with each spring and notice that they'll come to.
pub spec fn is_itinerary(
  plan: [Day],
  walk: Walk,
  length: Mile,
  springs: [Condition],
  posted: Notices,
) -> Bool {
  left = if walk.direction is :northbound { length - walk.mile } else { walk.mile }

  // The days stop early only at the trail's end, and don't go on after it.
  1 <= plan.size <= walk.days
    and (plan.size == walk.days or walk.pace * plan.size >= left)
    and (plan.size == 1 or walk.pace * (plan.size - 1) < left)
    and (every done, day in plan {
      day.number == done + 1
        and walk.distance_to(day.from) == walk.pace * done
        and walk.distance_to(day.to) == min(walk.pace * day.number, left)
        and has_days_notes(day, walk, subjects_of(springs, posted))
        and has_days_closures(day, walk, posted.obstacles)
        and every note in day.notes { is_right(note, walk) }
    })
}

// The day has what the hiker first meets on it, once each, and nearest first.
spec fn has_days_notes(day: Day, walk: Walk, subjects: [Subject]) -> Bool {
  (every subject: Subject {
    day.notes.count(note => note.subject == subject)
      == if is_met_on(day.number, walk, subject) { subjects.count(it => it == subject) } else { 0 }
  }) and are_nearest_first(day.notes)
}

spec fn has_days_closures(day: Day, walk: Walk, known: [Obstacle]) -> Bool {
  every span: Span {
    day.still_closed.has(span)
      == (day.number > 1 and (any it in known { it.closes(span) }) and match walk.direction {
        :northbound => span.south <= day.from < span.north
        :southbound => span.south < day.from <= span.north
      })
  }
}

spec fn are_nearest_first(notes: [Note]) -> Bool {
  every j in 0..notes.size {
    every i in 0..j { notes[i].distance <= notes[j].distance }
  }
}

spec fn subjects_of(springs: [Condition], posted: Notices) -> [Subject] {
  springs.map(it => Subject.spring(it))
    + posted.obstacles.map(it => Subject.obstacle(it))
    + posted.tips.map(it => Subject.tip(it))
}

spec fn is_met_on(day: Int, walk: Walk, subject: Subject) -> Bool {
  walk.distance_into(place_of(subject)) is some(distance)
    and distance <= walk.pace * day
    and (day == 1 or distance > walk.pace * (day - 1))
}

// Whether the note has the right distance.
pub spec fn is_right(note: Note, walk: Walk) -> Bool {
  walk.distance_into(place_of(note.subject)) == some(note.distance)
}

spec fn place_of(subject: Subject) -> Span {
  match subject {
    :spring(it) => Span { south: it.spring.details.mile, north: it.spring.details.mile }
    :obstacle(it) => it.deciding.span
    :tip(it) => it.span
  }
}

// There are fewer days than the hiker asked for if the trail ends sooner.
pub fn days(walk: Walk, length: Mile, springs: [Condition], posted: Notices) -> List<Day> {
  claim if walk.mile <= length { is_itinerary(result, walk, length, springs, posted) }

  notes = notes_in_order(walk, springs, posted)
  count = min(walk.days, walk.day_reaching(walk.remaining(length).length()))
  List.filled_by(count, done => Day {
    number: done + 1,
    from: walk.mile_after(done, length),
    to: walk.mile_after(done + 1, length),
    still_closed: if done == 0 {
      []
    } else {
      closed_past(walk.pace * done, walk, posted.obstacles)
    },
    notes: notes.filter(note => walk.day_reaching(note.distance) == done + 1),
  })
}

// The uncleared closures that a hiker who has walked this far has met, and has more of to walk.
fn closed_past(walked: Miles, walk: Walk, known: [Obstacle]) -> List<Span> {
  claim every span: Span {
    result.has(span) == (goes_on_past(span, walked, walk) and any it in known { it.closes(span) })
  }

  known
    .filter(it => not it.is_cleared and it.deciding.finding is :closure(_))
    .map(it => it.deciding.span)
    .filter(span => goes_on_past(span, walked, walk))
}

fn goes_on_past(span: Span, walked: Miles, walk: Walk) -> Bool {
  (to_south, to_north) = (walk.distance_to(span.south), walk.distance_to(span.north))
  min(to_south, to_north) <= walked < max(to_south, to_north)
}

pub proof fn water_in_reach_has_a_note(
  plan: [Day],
  walk: Walk,
  length: Mile,
  springs: [Condition],
  posted: Notices,
  spring: Condition,
) {
  require is_itinerary(plan, walk, length, springs, posted) and springs.has(spring)

  spec mile = spring.spring.details.mile
  claim if spring.is_dependable()
      and mile <= length
      and 0 <= walk.distance_to(mile) <= walk.pace * walk.days {
    any day in plan {
      any note in day.notes { note.is_water_at(mile) }
    }
  }

  if mile <= length and 0 <= walk.distance_to(mile) <= walk.pace * walk.days {
    number = walk.day_reaching(walk.distance_to(mile))
    prove is_met_on(number, walk, :spring(spring))
    prove any note in plan[number - 1].notes { note.subject == Subject.spring(spring) }
  }
}

// Whether each uncleared tree and closure in `span` has a note, which doesn't say that it's
// cleared.
pub spec fn warns_of_the_uncleared(plan: [Day], span: Span, db: State) -> Bool {
  opaque

  every id: Text {
    if rulings.is_uncleared(id, db) and rulings.lasts_in(span, id, db) {
      any day in plan {
        any note in day.notes { note.warns_of(id) }
      }
    }
  }
}

pub proof fn the_uncleared_have_notes(
  plan: [Day],
  walk: Walk,
  length: Mile,
  springs: [Condition],
  posted: Notices,
  db: State,
  calendar: Calendar,
) {
  require walk.mile <= length and is_itinerary(plan, walk, length, springs, posted)
  require are_the_notices(posted, walk.coming(length), db, calendar)

  claim warns_of_the_uncleared(plan, walk.coming(length), db)

  prove every it in posted.obstacles {
    if it.deciding.span.overlap(walk.coming(length)) is not none and not it.is_cleared {
      any day in plan {
        any note in day.notes { note.warns_of(it.id) }
      }
    }
  } by {
    an_obstacle_in_reach_has_a_note(plan, walk, length, springs, posted, it)
  }

  prove every id: Text {
    if rulings.is_uncleared(id, db) and rulings.lasts_in(walk.coming(length), id, db) {
      any day in plan {
        any note in day.notes { note.warns_of(id) }
      }
    }
  } by {
    obstacles.the_uncleared_are_news(posted.obstacles, walk.coming(length), db, calendar, id)
  }
}

// Whether each day that walks some of an uncleared closure says that it's closed.
pub spec fn warns_on_each_closed_day(plan: [Day], db: State) -> Bool {
  opaque

  every day in plan {
    every id: Text {
      every span: Span {
        if rulings.closes(id, span, db) and day.walks_in(span) { day.says_closed(span) }
      }
    }
  }
}

pub proof fn closed_days_say_so(
  plan: [Day],
  walk: Walk,
  length: Mile,
  springs: [Condition],
  posted: Notices,
  db: State,
  calendar: Calendar,
) {
  require walk.mile <= length and is_itinerary(plan, walk, length, springs, posted)
  require are_the_notices(posted, walk.coming(length), db, calendar)

  claim warns_on_each_closed_day(plan, db)

  prove every done, day in plan {
    every id: Text {
      every span: Span {
        if rulings.closes(id, span, db) and day.walks_in(span) { day.says_closed(span) }
      }
    }
  } by {
    obstacles.closures_are_news(posted.obstacles, walk.coming(length), db, calendar, id, span)
    a_closed_day_says_so(plan, walk, length, springs, posted, done, span)
  }
}

proof fn a_closed_day_says_so(
  plan: [Day],
  walk: Walk,
  length: Mile,
  springs: [Condition],
  posted: Notices,
  done: Int,
  span: Span,
) {
  require walk.mile <= length and is_itinerary(plan, walk, length, springs, posted)
  require 0 <= done < plan.size

  spec day = plan[done]
  claim if day.walks_in(span) { span.overlap(walk.coming(length)) is not none }
  claim every it in posted.obstacles {
    if it.closes(span) and day.walks_in(span) { day.says_closed(span) }
  }

  prove every it in posted.obstacles {
    if is_met_on(day.number, walk, :obstacle(it)) {
      any note in day.notes { note.subject == Subject.obstacle(it) }
    }
  }
}

proof fn an_obstacle_in_reach_has_a_note(
  plan: [Day],
  walk: Walk,
  length: Mile,
  springs: [Condition],
  posted: Notices,
  obstacle: Obstacle,
) {
  require is_itinerary(plan, walk, length, springs, posted) and posted.obstacles.has(obstacle)

  spec span = obstacle.deciding.span
  spec is_ahead = walk.mile <= length and span.overlap(walk.coming(length)) is not none
  claim if is_ahead and not obstacle.is_cleared {
    any day in plan {
      any note in day.notes { note.warns_of(obstacle.id) }
    }
  }

  if is_ahead and walk.distance_into(span) is some(distance) {
    number = walk.day_reaching(distance)
    prove is_met_on(number, walk, :obstacle(obstacle))
    prove any note in plan[number - 1].notes { note.subject == Subject.obstacle(obstacle) }
  }
}

// The notes of the dependable springs at `mile`, if that's past the coming days.
pub fn later_water(walk: Walk, mile: Mile, springs: [Condition]) -> List<Note> {
  claim every note in result {
    note.is_water_at(mile)
      and note.is_about_one_of(springs)
      and note.distance > walk.pace * walk.days
      and is_right(note, walk)
  }

  claim every it in springs {
    if it.is_dependable()
        and it.spring.details.mile == mile
        and walk.distance_to(mile) > walk.pace * walk.days {
      any note in result { note.is_water_at(mile) }
    }
  }

  distance = walk.distance_to(mile)
  if distance <= walk.reach() { return [] }
  springs
    .filter(it => it.is_dependable() and it.spring.details.mile == mile)
    .map(it => Note { id: it.spring.id, subject: :spring(it), distance })
}

// The notes of the springs in `span` that are past the coming days.
pub fn farther_springs(walk: Walk, span: Span, springs: [Condition]) -> List<Note> {
  springs
    .filter(
      it => span.has(it.spring.details.mile)
        and walk.distance_to(it.spring.details.mile) > walk.reach()
    )
    .map(it => Note {
      id: it.spring.id,
      subject: :spring(it),
      distance: walk.distance_to(it.spring.details.mile),
    })
}

fn notes_in_order(walk: Walk, springs: [Condition], posted: Notices) -> List<Note> {
  claim every subject: Subject {
    result.count(note => note.subject == subject)
      == if walk.comes_to(place_of(subject)) {
        subjects_of(springs, posted).count(it => it == subject)
      } else {
        0
      }
  }

  claim every note in result { is_right(note, walk) }
  claim are_nearest_first(result)

  things = springs.map(it => Placed {
    span: Span.at(it.spring.details.mile),
    item: Subject.spring(it),
  })
    + posted.obstacles.map(it => Placed { span: it.deciding.span, item: Subject.obstacle(it) })
    + posted.tips.map(it => Placed { span: it.span, item: Subject.tip(it) })

  met = walk.in_order(things)
  prove every thing in things { thing.span == place_of(thing.item) }
  prove every thing in met { thing.span == place_of(thing.item) }
  prove every subject: Subject {
    things.count(it => it.item == subject)
      == subjects_of(springs, posted).count(it => it == subject)
  }

  prove every subject: Subject {
    met.count(it => it.item == subject)
      == if walk.comes_to(place_of(subject)) { things.count(it => it.item == subject) } else { 0 }
  }

  met.map(thing => Note {
    id: thing.item.id(),
    subject: thing.item,
    distance: walk.distance_into(thing.span) else panic("in_order leaves out what's behind"),
  })
}

fn Subject.id(self) -> Text {
  match self {
    :spring(condition) => condition.spring.id
    :obstacle(obstacle) => obstacle.id
    :tip(report) => report.id
  }
}
