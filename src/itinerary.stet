// The coming days' notes, in the order that a hiker will walk past them. What that means is
// spelled out in itinerary_spec.stet, and the lemmas about it are in proofs/itinerary.stet.
import server/backend { User }
import ../share/miles { Mile, Miles, Span }
import ../share/walks { Placed, Walk }
import ../share/water { Calendar }
import ./conditions { Condition }
import ./obstacles { Obstacle }
import ./reports { Posted }
import ./rulings
import ./state { State }
import ./tips

part itinerary_spec, proofs/itinerary

pub type Subject = spring(Condition) | obstacle(Obstacle) | tip(Posted)

// `distance` is from where the hiker stands.
pub data Note { key id: Text, subject: Subject, distance: Mile }

// `still_closed` has the closures that the day walks in, and whose notes are on an earlier day.
pub data Day { key number: Int, from: Mile, to: Mile, still_closed: List<Span>, notes: List<Note> }

// What has a note, besides springs.
pub data Notices { obstacles: List<Obstacle>, tips: List<Posted> }

pub fn notices_in(db: State, user: User, calendar: Calendar, span: Span) -> Notices {
  claim succeeds and are_the_notices(result, span, db, calendar)

  Notices {
    obstacles: obstacles.news_in(db, user, calendar, span),
    tips: tips.current(db, user, calendar),
  }
}

// There are fewer days than the hiker asked for if the trail ends sooner.
pub fn days(walk: Walk, length: Mile, springs: [Condition], notices: Notices) -> List<Day> {
  claim if walk.mile <= length { is_itinerary(result, walk, length, springs, notices) }

  notes = notes_in_order(walk, springs, notices)
  count = min(walk.days, walk.day_reaching(walk.remaining(length).length()))
  List.filled_by(count, done => Day {
    number: done + 1,
    from: walk.mile_after(done, length),
    to: walk.mile_after(done + 1, length),
    still_closed: if done == 0 {
      []
    } else {
      closed_past(walk.pace * done, walk, notices.obstacles)
    },
    notes: notes.filter(note => walk.day_reaching(note.distance) == done + 1),
  })
}

fn notes_in_order(walk: Walk, springs: [Condition], notices: Notices) -> List<Note> {
  claim every subject: Subject {
    result.count(note => note.subject == subject)
      == if walk.comes_to(place_of(subject)) {
        subjects_of(springs, notices).count(it => it == subject)
      } else {
        0
      }
  }

  claim every note in result { is_right(note, walk) }
  claim are_nearest_first(result)

  things = springs.map(it => Placed {
    span: Span.at(it.spring.details.mile),
    item: Subject.spring(it),
  })
    + notices.obstacles.map(it => Placed { span: it.deciding.span, item: Subject.obstacle(it) })
    + notices.tips.map(it => Placed { span: it.span, item: Subject.tip(it) })

  met = walk.in_order(things)
  proof each_thing_in_reach_is_met(walk, springs, notices, things, met)
  met.map(thing => Note {
    id: thing.item.id(),
    subject: thing.item,
    distance: walk.distance_into(thing.span) else panic("in_order leaves out what's behind"),
  })
}

fn Subject.id(self) -> Text {
  match self {
    :spring(condition) => condition.spring.id
    :obstacle(obstacle) => obstacle.id
    :tip(report) => report.id
  }
}

// The uncleared closures that a hiker who has walked this far has met, and has more of to walk.
fn closed_past(walked: Miles, walk: Walk, known: [Obstacle]) -> List<Span> {
  claim every span: Span {
    result.has(span) == (goes_on_past(span, walked, walk) and any it in known { it.closes(span) })
  }

  known
    .filter(it => not it.is_cleared and it.deciding.finding is :closure(_))
    .map(it => it.deciding.span)
    .filter(span => goes_on_past(span, walked, walk))
}

fn goes_on_past(span: Span, walked: Miles, walk: Walk) -> Bool {
  (to_south, to_north) = (walk.distance_to(span.south), walk.distance_to(span.north))
  min(to_south, to_north) <= walked < max(to_south, to_north)
}

// The notes of the dependable springs at `mile`, if that's past the coming days.
pub fn later_water(walk: Walk, mile: Mile, springs: [Condition]) -> List<Note> {
  claim every note in result {
    note.is_water_at(mile)
      and note.is_about_one_of(springs)
      and note.distance > walk.pace * walk.days
      and is_right(note, walk)
  }

  claim every it in springs {
    if it.is_dependable()
        and it.spring.details.mile == mile
        and walk.distance_to(mile) > walk.pace * walk.days {
      any note in result { note.is_water_at(mile) }
    }
  }

  distance = walk.distance_to(mile)
  if distance <= walk.reach() { return [] }
  springs
    .filter(it => it.is_dependable() and it.spring.details.mile == mile)
    .map(it => Note { id: it.spring.id, subject: :spring(it), distance })
}

// The notes of the springs in `span` that are past the coming days.
pub fn farther_springs(walk: Walk, span: Span, springs: [Condition]) -> List<Note> {
  springs
    .filter(
      it => span.has(it.spring.details.mile)
        and walk.distance_to(it.spring.details.mile) > walk.reach()
    )
    .map(it => Note {
      id: it.spring.id,
      subject: :spring(it),
      distance: walk.distance_to(it.spring.details.mile),
    })
}
