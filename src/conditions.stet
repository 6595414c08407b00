// How each spring stands today.
import server/backend { Now, User }
import ./access
import ./reports { Posted }
import ./springs { Listing }
import ./state { Report, State }
import ./trail { Calendar }
import ./water { Sighting, Status }

// `latest` is the report that the spring is judged by.
pub data Condition { spring: Listing, status: Status, latest: Posted? }

// From south to north.
export query all(user: User, db: State, now: Now) -> List<Condition> {
  of_listed(db, user, trail.calendar(db, now))
}

export query one(user: User, db: State, now: Now, id: Text) -> Condition {
  assess(db, user, trail.calendar(db, now), Listing(id, access.spring(db, id)))
}

pub fn of_listed(db: State, user: User, calendar: Calendar) -> List<Condition> {
  springs.listed(db).map(spring => assess(db, user, calendar, spring))
}

fn assess(db: State, user: User, calendar: Calendar, spring: Listing) -> Condition {
  found = last_days_reports(db, spring.id)
  sightings = found.map(((_, report)) => sighting(report))
  latest = found.max_by(((_, report)) => sighting(report).recency())
  Condition {
    spring,
    status: water.judge(sightings, calendar.today, calendar.fresh_days),
    latest: latest.map(((id, report)) => reports.show(db, user, calendar, id, report)),
  }
}

// A spring gathers years of reports, but only the last day that has any can affect its status.
fn last_days_reports(db: State, spring_id: Str) -> List<(Text, Report)> {
  var found = List<(Text, Report)>()
  for row in db.reports.all_by(it => it.spring_and_day).under(spring_id).reversed() {
    report = row.value()
    if found.first() is some((_, newest)) and report.seen_on < newest.seen_on { break }
    found.push((row.key(), report))
  }

  found
}

fn sighting(report: Report) -> Sighting {
  :water(_, flow) = report.finding else panic("only water is indexed by its spring")
  Sighting { day: report.seen_on, flow }
}
