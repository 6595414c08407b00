// How each spring stands today.
import time { Date }
import server/backend { Now, User }
import ../share/miles { Mile, Span }
import ../share/water { Calendar, Sighting, Status }
import ./access
import ./reports { Posted }
import ./rulings
import ./springs { Listing }
import ./state { Report, State }
import ./trail

// `latest` is the report that the spring is judged by.
pub data Condition { spring: Listing, status: Status, latest: Posted?, is_in_closure: Bool }

pub fn Condition.is_dependable(self) -> Bool { water.is_dependable(@status, @is_in_closure) }

pub fn Condition.sighting(self) -> Sighting? {
  report = try @latest
  if report.finding is :water(_, flow) { Sighting { day: report.seen_on, flow } } else { none }
}

// Whether the spring has the status that the saved reports call for, and is shown with the report
// that decided it, and with a warning just when it's in a closure.
pub spec fn is_judged_rightly(condition: Condition, db: State, calendar: Calendar) -> Bool {
  Condition { spring, status, latest, is_in_closure } = condition
  if is_in_closure != rulings.is_closed_at(spring.details.mile, db) { return false }
  shown = latest
    else return status is :unknown and every id: Text {
      if db.reports.row(id) is some(report) { not counts_for(report, spring.id) }
    }

  reports.is_faithful(shown, db, calendar)
    and db.reports.row(shown.id) is some(report)
    and decides(report, spring.id, db)
    and match status {
      :flowing => shown.is_fresh and report.finding is :water(_, :flowing)
      :dry => shown.is_fresh and report.finding is :water(_, :dry)
      :unknown => not shown.is_fresh
    }
}

// Whether these are all of the listed springs, each judged rightly.
pub spec fn are_all_judged(all: [Condition], db: State, calendar: Calendar) -> Bool {
  springs.are_the_listed(all.map(it => it.spring), db)
    and every condition in all { is_judged_rightly(condition, db, calendar) }
}

// Whether anyone has lately seen water at a listed spring here, and hasn't taken that back.
pub spec fn is_vouched_for(mile: Mile, db: State, calendar: Calendar) -> Bool {
  any id: Text {
    db.reports.row(id) is some(report)
      and report.withdrawn_by is none
      and 0 <= calendar.today.day_number() - report.seen_on.day_number() <= calendar.fresh_days
      and report.finding is :water(spring_id, :flowing)
      and db.springs.row(spring_id) is some(spring)
      and spring.is_listed
      and spring.mile == mile
  }
}

spec fn counts_for(report: Report, spring_id: Str) -> Bool {
  report.withdrawn_by is none and report.finding is :water(id, _) and id == spring_id
}

// No report of the spring was seen later than this one, and it's dry if any from its day is.
spec fn decides(report: Report, spring_id: Str, db: State) -> Bool {
  counts_for(report, spring_id) and every id: Text {
    if db.reports.row(id) is some(other) and counts_for(other, spring_id) {
      other.seen_on.day_number() < report.seen_on.day_number()
        or other.seen_on == report.seen_on
          and (other.finding is :water(_, :flowing) or report.finding is :water(_, :dry))
    }
  }
}

// From south to north.
export query all(user: User, db: State, now: Now) -> List<Condition> {
  claim if succeeds { are_all_judged(result, db, trail.calendar(db, now)) }

  of_listed(db, user, trail.calendar(db, now), rulings.closures(db))
}

export query one(user: User, db: State, now: Now, id: Text) -> Condition {
  claim succeeds == (db.trail is not none and db.springs.row(id) is not none)
  claim if succeeds {
    result.spring.id == id
      and springs.is_faithful(result.spring, db)
      and is_judged_rightly(result, db, trail.calendar(db, now))
  }

  assess(
    db,
    user,
    trail.calendar(db, now),
    Listing(id, access.spring(db, id)),
    rulings.closures(db),
  )
}

pub fn of_listed(db: State, user: User, calendar: Calendar, closed: [Span]) -> List<Condition> {
  proved require rulings.are_the_closures(closed, db)
  claim succeeds and are_all_judged(result, db, calendar)
  claim succeeds and every it in result {
    if it.status is :flowing { is_vouched_for(it.spring.details.mile, db, calendar) }
  }

  springs.listed(db).map(spring => assess(db, user, calendar, spring, closed))
}

fn assess(db: State, user: User, calendar: Calendar, spring: Listing, closed: [Span]) -> Condition {
  proved require rulings.are_the_closures(closed, db)
  claim if db.springs.row(spring.id) is not none { succeeds }
  claim if succeeds {
    result.spring == spring and is_judged_rightly(result, db, calendar)
  }

  found = last_days_reports(db, spring.id)
  sightings = found.map(((_, report)) => sighting(report))
  latest = found.max_by(((_, report)) => sighting(report).recency())
  Condition {
    spring,
    status: water.judge(sightings, calendar.today, calendar.fresh_days),
    latest: latest.map(((id, report)) => reports.show(db, user, calendar, id, report)),
    is_in_closure: closed.any(span => span.has(spring.details.mile)),
  }
}

// A spring gathers years of reports, but only the last day that has any can affect its status.
fn last_days_reports(db: State, spring_id: Str) -> List<(Text, Report)> {
  claim every (id, report) in result {
    db.reports.row(id) == report and counts_for(report, spring_id)
  }

  claim every id: Text {
    if db.reports.row(id) is some(report) and counts_for(report, spring_id) {
      any (found_id, found) in result {
        found_id == id or found.seen_on.day_number() > report.seen_on.day_number()
      }
    }
  }

  day = last_day(db, spring_id) else return []
  db.reports.all_with_key(it => it.spring_and_day, (spring_id, day)).reversed().to_list()
}

fn last_day(db: State, spring_id: Str) -> Date? {
  claim if result is some(day) {
    any id: Text {
      db.reports.row(id) is some(report) and counts_for(report, spring_id) and report.seen_on == day
    }
  }

  claim every id: Text {
    if db.reports.row(id) is some(report) and counts_for(report, spring_id) {
      result is some(day) and report.seen_on.day_number() <= day.day_number()
    }
  }

  newest = db.reports.all_by(it => it.spring_and_day).under(spring_id).reversed().limit(1).values()
  prove every it in newest { counts_for(it, spring_id) }
  prove every id: Text {
    if db.reports.row(id) is some(report) and counts_for(report, spring_id) {
      newest.size > 0 and report.seen_on <= newest[0].seen_on
    }
  }

  newest.first()?.seen_on
}

fn sighting(report: Report) -> Sighting {
  :water(_, flow) = report.finding else panic("only water is indexed by its spring")
  Sighting { day: report.seen_on, flow }
}
