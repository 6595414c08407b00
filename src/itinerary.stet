// The coming days' notes, in the order that a hiker will walk past them.
import server/backend { User }
import ../share/miles { Mile, Span }
import ../share/walks { Placed, Walk }
import ./conditions { Condition }
import ./reports { Posted }
import ./state { Report, State }
import ./trail { Calendar }
import ./water

pub type Subject = spring(Condition) | report(Posted)

// `distance` is from where the hiker stands.
pub data Note { key id: Text, subject: Subject, distance: Mile, is_in_closure: Bool }
pub data Day { key number: Int, from: Mile, to: Mile, notes: List<Note> }

// The reports that aren't about water. A tree stays down and a trail stays closed until someone
// withdraws the report, but a tip goes when it's stale.
spec fn is_notice(report: Report, calendar: Calendar) -> Bool {
  report.withdrawn_by is none and match report.finding {
    :water(_, _) => false
    :fallen_tree(_) | :closure(_) => true
    :tip(_) => water.is_fresh(report.seen_on, calendar.today, calendar.fresh_days)
  }
}

// Whether these are all of the notices, once each, and no other reports.
pub spec fn are_the_notices(posted: [Posted], db: State, calendar: Calendar) -> Bool {
  (every shown in posted {
    reports.is_faithful(shown, db, calendar)
      and db.reports.row(shown.id) is some(report)
      and is_notice(report, calendar)
  })
    and (every id: Text {
      if db.reports.row(id) is some(report) and is_notice(report, calendar) {
        any shown in posted { shown.id == id }
      }
    })
    and posted.all_distinct(shown => shown.id)
}

pub fn notices(db: State, user: User, calendar: Calendar) -> List<Posted> {
  claim succeeds and are_the_notices(result, db, calendar)

  // They go through a map so that a proof can tell that none comes twice.
  db.reports
    .all_by(it => it.north_tenths)
    .to_map()
    .map((id, report) => reports.show(db, user, calendar, id, report))
    .filter(report => report.is_fresh or report.finding is not :tip(_))
}

// There are fewer days than the hiker asked for if the trail ends sooner.
pub fn days(walk: Walk, length: Mile, springs: [Condition], posted: [Posted]) -> List<Day> {
  notes = notes_in_order(walk, springs, posted)
  count = min(walk.days, walk.day_reaching(walk.remaining(length).length()))
  List.filled_by(count, done => Day {
    number: done + 1,
    from: walk.mile_after(done, length),
    to: walk.mile_after(done + 1, length),
    notes: notes.filter(note => walk.day_reaching(note.distance) == done + 1),
  })
}

fn notes_in_order(walk: Walk, springs: [Condition], posted: [Posted]) -> List<Note> {
  closures = posted.filter(report => report.finding is :closure(_))
  things = springs.map(it => Placed {
    span: Span.at(it.spring.details.mile),
    item: Subject.spring(it),
  }) + posted.map(it => Placed { span: it.span, item: Subject.report(it) })

  walk.in_order(things).map(thing => Note {
    id: thing.item.id(),
    subject: thing.item,
    distance: walk.distance_into(thing.span) else panic("in_order leaves out what's behind"),
    is_in_closure: thing.item is :spring(_) and closures.any(it => it.span.has(thing.span.south)),
  })
}

fn Subject.id(self) -> Text {
  match self {
    :spring(condition) => condition.spring.id
    :report(report) => report.id
  }
}
