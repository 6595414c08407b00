// Posting, reading and withdrawing reports.
import calls
import time { Date }
import server/backend { Now, Tx, User }
import server/store
import ../share/miles { Span }
import ../share/water { Calendar }
import ./access
import ./account
import ./roles
import ./state { Report, State, max_daily_reports }
import ./trail

pub type DraftId = state.DraftId
pub type Finding = state.Finding
pub type FollowUp = state.FollowUp
pub type Remark = state.Remark
pub type Verdict = state.Verdict
pub type Withdrawal = by_writer | by_ranger

// A report as one reader sees it. `spring_name` is empty unless it's about water.
pub data Posted {
  key id: Text,
  finding: Finding,
  follow_up: FollowUp?,
  span: Span,
  spring_name: Text,
  remark: Text,
  seen_on: Date,
  days_old: Int,
  is_fresh: Bool,
  fresh_days_left: Int,
  writer: Text,
  is_from_ranger: Bool,
  withdrawal: Withdrawal?,
  may_withdraw: Bool,
  may_correct: Bool,
  may_see_address: Bool,
}

// `next` is the cursor of the following page, if there is one.
pub data ReportPage { reports: List<Posted>, next: Text? }

pub type Writers = everyone | mine

const page_size = 25
const max_days_old = 365

// Whether `shown` says just what the saved report with its id does.
pub spec fn is_faithful(shown: Posted, db: State, calendar: Calendar) -> Bool {
  report = db.reports.row(shown.id) else return false
  age = calendar.today.day_number() - report.seen_on.day_number()
  shown.finding == report.finding
    and shown.follow_up == report.follow_up
    and is_at(report.finding, shown.span, db)
    and shown.remark == report.remark
    and shown.seen_on == report.seen_on
    and shown.days_old == age
    and shown.is_fresh == (0 <= age <= calendar.fresh_days)
    and shown.fresh_days_left == calendar.fresh_days - age
    and shown.writer == (db.names.row(report.writer_id) else "")
    and (if report.finding is :water(id, _) { db.springs.row(id)?.name == shown.spring_name })
    and shown.is_from_ranger == report.is_from_ranger
    and (shown.withdrawal is none) == (report.withdrawn_by is none)
}

// Whether `shown` is a saved report that hasn't been withdrawn.
pub spec fn is_standing(shown: Posted, db: State, calendar: Calendar) -> Bool {
  is_faithful(shown, db, calendar) and shown.withdrawal is none
}

spec fn is_at(finding: Finding, span: Span, db: State) -> Bool {
  match finding {
    :water(id, _) => db.springs.row(id)?.mile == span.south and span.north == span.south
    :fallen_tree(mile) | :tip(mile) => span.south == mile and span.north == mile
    :closure(closed) => span == closed
  }
}

pub fn show(db: State, user: User, calendar: Calendar, id: Str, report: Report) -> Posted {
  claim if succeeds { result.id == id }
  claim if succeeds and db.reports.row(id) == report { is_faithful(result, db, calendar) }

  (span, spring_name) = locate(db, report.finding)
  days_old = time.days_between(report.seen_on, calendar.today)
  Posted {
    id,
    finding: report.finding,
    follow_up: report.follow_up,
    span,
    spring_name,
    remark: report.remark,
    seen_on: report.seen_on,
    days_old,
    is_fresh: water.is_fresh(report.seen_on, calendar.today, calendar.fresh_days),
    fresh_days_left: calendar.fresh_days - days_old,
    writer: account.name_of(db, report.writer_id),
    is_from_ranger: report.is_from_ranger,
    withdrawal: withdrawal(report),
    may_withdraw: report.withdrawn_by is none and access.may_withdraw(user, report),
    may_correct: access.may_correct(user, report),
    may_see_address: access.may_see_addresses(user),
  }
}

fn locate(db: State, finding: Finding) -> (Span, Text) {
  if finding is :water(spring_id, _) {
    spring = access.spring(db, spring_id)
    return (Span.at(spring.mile), spring.name)
  }

  (finding.span() else panic("only water has no span"), "")
}

fn withdrawal(report: Report) -> Withdrawal? {
  withdrawn_by = try report.withdrawn_by
  if withdrawn_by == report.writer_id { :by_writer } else { :by_ranger }
}

// The last to be posted comes first. Only a writer's own list has the withdrawn ones, and even that
// leaves out those that a correction replaced.
export query log(user: User, db: State, now: Now, writers: Writers, cursor: Text) -> ReportPage {
  claim if succeeds {
    every shown in result.reports {
      match writers {
        :everyone => is_standing(shown, db, trail.calendar(db, now))
        :mine => is_faithful(shown, db, trail.calendar(db, now))
          and db.reports.row(shown.id)?.writer_id == user.id
      }
    }
  }

  calendar = trail.calendar(db, now)
  page = match writers {
    :everyone => db.reports.all().reversed().page(cursor, page_size, (id, report) => {
      if access.is_public(report) { some(show(db, user, calendar, id, report)) } else { none }
    })
    :mine => access.own_reports(db, user).reversed().page(cursor, page_size, (id, report) => {
      if report.replaced_by is none { some(show(db, user, calendar, id, report)) } else { none }
    })
  }

  ReportPage { reports: page.items, next: page.next }
}

// The last to be seen comes first.
export query about_spring(user: User, db: State, now: Now, id: Text, cursor: Text) -> ReportPage {
  claim if succeeds {
    every shown in result.reports { is_standing(shown, db, trail.calendar(db, now)) }
  }

  history(db, user, now, db.reports.all_by(it => it.spring_and_day).under(id), cursor)
}

// The history of the tree or the closure with this id. The last to be seen comes first.
export query about_obstacle(user: User, db: State, now: Now, id: Text, cursor: Text) -> ReportPage {
  claim if succeeds {
    every shown in result.reports { is_standing(shown, db, trail.calendar(db, now)) }
  }

  history(db, user, now, db.reports.all_by(it => it.obstacle_and_day).under(id), cursor)
}

fn history(
  db: State,
  user: User,
  now: Moment,
  take by_day: store.Iter<Text, Report, store.InMemory, store.ByIndex<(Text, Date)>>,
  cursor: Str,
) -> ReportPage {
  calendar = trail.calendar(db, now)

  // The index has no withdrawn reports, but a proof can't tell which rows are on a page of it.
  page = by_day.reversed().page(cursor, page_size, (id, report) => {
    if access.is_public(report) { some(show(db, user, calendar, id, report)) } else { none }
  })

  ReportPage { reports: page.items, next: page.next }
}

export mutation post(
  user: User,
  edit db: State,
  edit tx: Tx,
  finding: Finding,
  seen_on: Date,
  remark: Remark,
  draft_id: DraftId? = none,
) -> Text {
  claim if succeeds {
    db.reports.row(result) is some(saved)
      and saved.finding == finding
      and saved.follow_up is none
      and saved.seen_on == seen_on
      and saved.remark == remark
      and saved.draft_id == draft_id
      and saved.withdrawn_by is none
      and db.reports.differs_only_at((old db).reports, result)
  }

  // A warning that's turned away leaves everyone counting on the report before it.
  spec is_repeat = is_posted(draft_id, old db, user)
  claim if is_acceptable(finding, seen_on, remark, old db, user, (old tx).now) and not is_repeat {
    succeeds
  }

  claim if is_repeat { fails }

  save(user, edit db, edit tx, finding, none, seen_on, remark, draft_id)
}

// For a page that never heard the reply to a report or a follow-up.
export query has_posted(user: User, db: State, draft_id: DraftId) -> Bool {
  claim succeeds and result == is_posted(draft_id, db, user)

  access.has_posted(db, user, draft_id)
}

pub spec fn is_posted(draft_id: DraftId?, db: State, user: User) -> Bool {
  draft_id is not none and any key: Text {
    db.reports.row(key) is some(report)
      and report.writer_id == user.id
      and report.draft_id == draft_id
  }
}

// Every new report is saved by this, so a follow-up keeps the same rules as any other.
pub fn save(
  user: User,
  edit db: State,
  edit tx: Tx,
  finding: Finding,
  follow_up: FollowUp?,
  seen_on: Date,
  remark: Remark,
  draft_id: DraftId?,
) -> Text {
  if draft_id is some(draft) and access.has_posted(db, user, draft) {
    fail calls.invalid("You've already posted this report. Look in Reports.")
  }

  check_place(db, finding)
  today = trail.calendar(db, tx.now).today
  check_day(seen_on, today)
  if finding is :tip(_) and remark.is_blank() {
    fail calls.invalid("Say what the next hiker should know.", field: "remark")
  }

  check_posts_left(db, user, today)
  id = tx.new_id()
  is_from_ranger = access.is_ranger(user)
  db.reports.insert(id, Report {
    writer_id: user.id,
    is_from_ranger,
    finding,
    seen_on,
    remark,
    posted_on: today,
    follow_up,
    draft_id,
  })

  id
}

pub spec fn is_acceptable(
  finding: Finding,
  seen_on: Date,
  remark: Str,
  db: State,
  user: User,
  now: Moment,
) -> Bool {
  described = db.trail else return false
  today = described.date_at(now)
  0 <= today.day_number() - seen_on.day_number() <= 365
    and (roles.is_ranger(user.role) or db.count_posts(user.id, today) < 200)
    and match finding {
      :water(id, _) => db.springs.row(id)?.is_listed == true
      :fallen_tree(mile) => mile <= described.length
      :closure(span) => span.north <= described.length
      :tip(mile) => mile <= described.length and not remark.is_blank()
    }
}

pub fn check_posts_left(db: State, user: User, today: Date) {
  if not access.has_posts_left(db, user, today) {
    fail calls.invalid(
      "You've posted {max_daily_reports} reports today. You can post more tomorrow."
    )
  }
}

pub fn check_place(db: State, finding: Finding) {
  if finding is :water(spring_id, _) and not access.spring(db, spring_id).is_listed {
    fail calls.invalid("The rangers no longer list that spring.")
  }

  if finding.span() is some(span) { trail.check_has_mile(db, span.north, field: "mile") }
}

fn check_day(seen_on: Date, today: Date) {
  if seen_on > today {
    fail calls.invalid("That day hasn't come yet on the trail.", field: "seen_on")
  }

  if time.days_between(seen_on, today) > max_days_old {
    fail calls.invalid("That's more than a year ago.", field: "seen_on")
  }
}

// A report never changes, so its id says all that the person saw. Returns whether a correction had
// already replaced it. That one is left, since they haven't seen it.
export mutation withdraw(user: User, edit db: State, id: Text) -> Bool {
  spec saved = (old db).reports.row(id)
  claim succeeds == (saved is some(posted) and access.may_withdraw(user, posted))
  claim if succeeds { db.reports.row(id)?.withdrawn_by is not none }
  claim db.reports.differs_only_at((old db).reports, id)

  report = access.report_to_withdraw(db, user, id)
  if report.withdrawn_by is none {
    db.reports.put(id, Report { ..report, withdrawn_by: user.id })
  }

  report.replaced_by is not none
}

// How many reports `withdraw_all` would withdraw.
export query count_standing(user: User, db: State, id: Text) -> Int {
  standing_ids(db, user, id).size
}

// Withdraws the standing reports of the person with this id, and returns how many there were. The
// ranger has decided about the person, so a vandal can't hold this off by posting more.
export mutation withdraw_all(user: User, edit db: State, id: Text) -> Int {
  claim succeeds == (user.role >= roles.Role.ranger.rank())
  claim every key: Text {
    saved = (old db).reports.row(key)
    db.reports.row(key)
      == if succeeds and saved?.writer_id == id { once_withdrawn(saved, user) } else { saved }
  }

  keys = standing_ids(db, user, id)
  for done, key in keys {
    invariant every other: Text {
      saved = (old db).reports.row(other)
      db.reports.row(other)
        == if keys[..done].has(other) { once_withdrawn(saved, user) } else { saved }
    }

    _ = withdraw(user, edit db, key)
  }

  keys.size
}

spec fn once_withdrawn(saved: Report?, user: User) -> Report? {
  report = try saved
  if report.withdrawn_by is none { Report { ..report, withdrawn_by: user.id } } else { report }
}

fn standing_ids(db: State, user: User, writer_id: Str) -> List<Text> {
  claim if succeeds {
    every key: Text {
      result.has(key)
        == (db.reports.row(key) is some(report)
          and report.writer_id == writer_id
          and report.withdrawn_by is none)
    }
  }

  access.writers_reports(db, user, writer_id)
    .keys()
    .filter(key => db.reports.get(key) is some(report) and access.is_public(report))
}
