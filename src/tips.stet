// The tips that aren't stale.
import server/backend { User }
import ../share/water { Calendar }
import ./reports { Posted }
import ./state { Report, State }

pub fn current(db: State, user: User, calendar: Calendar) -> List<Posted> {
  claim succeeds and are_the_current(result, db, calendar)

  // They go through a map so that a proof can tell that none comes twice.
  db.reports
    .all_by(it => it.tip_day)
    .from(Int(calendar.today.day_number()) - calendar.fresh_days)
    .reversed()
    .to_map()
    .map((id, report) => reports.show(db, user, calendar, id, report))
}

// Whether these are all of the tips that aren't stale, once each, and no other reports.
pub spec fn are_the_current(all: [Posted], db: State, calendar: Calendar) -> Bool {
  (every shown in all {
    reports.is_faithful(shown, db, calendar)
      and db.reports.row(shown.id) is some(report)
      and is_current(report, calendar)
  })
    and (every id: Text {
      if db.reports.row(id) is some(report) and is_current(report, calendar) {
        any shown in all { shown.id == id }
      }
    })
    and all.all_distinct(shown => shown.id)
}

spec fn is_current(report: Report, calendar: Calendar) -> Bool {
  report.withdrawn_by is none
    and report.finding is :tip(_)
    and calendar.today.day_number() - report.seen_on.day_number() <= calendar.fresh_days
}
