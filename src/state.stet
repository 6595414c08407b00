// What the server saves, and the rules that every change has to follow.
import time { Date }
import tzdata
import server/backend { User }
import server/members
import server/private_rows { Private }
import server/saved_state
import server/store
import ../share/miles { Mile, Miles, Span }
import ../share/walks { Walk }
import ../share/water { Flow, FreshDays }
import ./roles { Role, is_ranger }

// A form shows the message that follows each `where`.
pub type UserName = Text
  where not it.is_blank() and it.char_count() <= 100, "Enter a name of up to 100 characters."

pub type PlaceName = Text
  where not it.is_blank() and it.char_count() <= 60, "Enter a name of up to 60 characters."

pub type Remark = Text where it.char_count() <= 500, "Keep this to 500 characters."
pub type TrailLength = Miles where 1 <= it <= 9_999.9, "Enter a length from 1 to 9999.9 miles."

pub data Trail {
  name: PlaceName,
  south_end: PlaceName,
  north_end: PlaceName,
  length: TrailLength,
  fresh_days: FreshDays,  // A report that's older than this is stale.
  time_zone: Text,
}

pub fn Trail.span(self) -> Span { Span.between(0, @length) }

pub fn Trail.date_at(self, now: Moment) -> Date {
  zone = tzdata.load(@time_zone) else panic("a time zone is checked before it's saved")
  zone.to_local(now).date
}

// A spring is unlisted rather than removed, so that its reports still make sense.
pub data Spring { name: PlaceName, mile: Mile, directions: Remark, is_listed: Bool = true }

// This has the listed springs, by their miles in tenths.
pub data SpringIndexes { tenths: store.Index<Int> }

pub SpringIndexes is store.Indexes<Text, Spring> {
  fn add_keys(edit self, _id: Text, spring: Spring) {
    if spring.is_listed { @tenths.add(spring.mile.units) }
  }
}

pub type Finding =
  | water(spring_id: Text, flow: Flow)
  | fallen_tree(Mile)
  | closure(Span)
  | tip(Mile)

// This is none for water, which is wherever the rangers say that its spring is.
pub fn Finding.span(self) -> Span? {
  match self {
    :water(_, _) => none
    :fallen_tree(mile) | :tip(mile) => Span.at(mile)
    :closure(span) => span
  }
}

// A fallen tree or a closure is an obstacle, and goes by the id of its first report.
pub fn Finding.is_obstacle(self) -> Bool { self is :fallen_tree(_) | :closure(_) }

// The same finding at another place. This is none for water, and only a closure can have a length.
pub fn Finding.moved_to(self, span: Span) -> Finding? {
  match self {
    :closure(_) => :closure(span)
    :fallen_tree(_) if span.south == span.north => :fallen_tree(span.south)
    :tip(_) if span.south == span.north => :tip(span.south)
    else => none
  }
}

pub type Verdict = still_there | cleared
pub data FollowUp { obstacle_id: Text, verdict: Verdict }

// The page makes one up when a report is begun, and sends it with every try.
pub type DraftId = Text where it.size <= 36

pub data Report {
  writer_id: Text,
  is_from_ranger: Bool,
  finding: Finding,
  seen_on: Date,
  remark: Remark,
  withdrawn_by: Text? = none,
  posted_on: Date? = none,      // The trail's date. Early releases didn't save it.
  follow_up: FollowUp? = none,  // A follow-up has the same finding as the first report.
  replaced_by: Text? = none,    // If a correction withdrew it, the id of the one at the new mile.
  draft_id: DraftId? = none,    // Early releases didn't save it, and a correction has none.
}

pub fn Report.has_own_mile(self) -> Bool { @follow_up is none and @finding is not :water(_, _) }

// These two are for a report of an obstacle. `id` is the report's own.
pub fn Report.obstacle_id(self, id: Str) -> Text { @follow_up?.obstacle_id else Text(id) }
pub fn Report.is_clearing(self) -> Bool { @follow_up?.verdict == Verdict.cleared }

// Anyone can join, and a report is never erased. This is enough for weeks with no signal.
pub const max_daily_reports = 200

// Only the writer's indexes have the withdrawn reports, so one can't be found by its place.
pub data ReportIndexes {
  writer: store.Index<Text>,
  writer_and_day: store.Index<(Text, Date)>,  // by the day that it was posted
  writer_and_draft: store.Index<(Text, Text)>,
  spring_and_day: store.Index<(Text, Date)>,
  obstacle_and_day: store.Index<(Text, Date)>,
  north_tenths: store.Index<Int>,  // This has the reports that aren't about water.

  tip_day: store.Index<Int>,

  // The first two have each "Still there", which a first report counts as, by its south end.
  tree_tenths: store.Index<Int>,
  closure_tenths: store.Index<Int>,
  reopening_tenths: store.Index<Int>,  // This has each "Cleared" of a closure.
}

pub ReportIndexes is store.Indexes<Text, Report> {
  fn add_keys(edit self, id: Text, report: Report) {
    @writer.add(report.writer_id)
    if report.posted_on is some(day) { @writer_and_day.add((report.writer_id, day)) }
    if report.draft_id is some(draft) { @writer_and_draft.add_unique((report.writer_id, draft)) }
    if report.withdrawn_by is not none { return }
    if report.finding is :water(spring_id, _) { @spring_and_day.add((spring_id, report.seen_on)) }
    if report.finding.span() is some(span) { @north_tenths.add(span.north.units) }
    if report.finding.is_obstacle() {
      @obstacle_and_day.add((report.obstacle_id(id), report.seen_on))
    }

    match report.finding {
      :water(_, _) => {}
      :tip(_) => @tip_day.add(report.seen_on.day_number())
      :fallen_tree(mile) => if not report.is_clearing() { @tree_tenths.add(mile.units) }
      :closure(span) => if report.is_clearing() {
        @reopening_tenths.add(span.south.units)
      } else {
        @closure_tenths.add(span.south.units)
      }
    }
  }
}

pub data Position { walk: Walk, saved_on: Date }

pub type State {
  // By user id. Show these to others, and not email addresses.
  pub names: store.Table<Text, UserName> = store.Table(),
  pub trail: Trail? = none,  // This is none until a ranger has described it.
  pub springs: store.Table<Text, Spring, store.InMemory, SpringIndexes> = store.Table(),
  pub reports: store.Table<Text, Report, store.InMemory, ReportIndexes> = store.Table(),

  // By user id. This isn't `pub`, or any query could count the rows or see whose they are.
  positions: store.Table<Text, Private<Position>> = store.Table(),
}

pub State is store.Tables

pub fn State.count_posts(self, writer_id: Str, day: Date) -> Int {
  @reports.count_by(it => it.writer_and_day, (writer_id, day))
}

// These two are the only ways to a position. They take a User, which a caller can't make up.
pub fn State.position_of(self, user: User) -> Private<Position>? {
  claim result == @positions.row(user.id)

  @positions.get(user.id)
}

pub fn State.set_position(edit self, user: User, position: Position?) {
  if position is some(saved) {
    @positions.put(user.id, Private(user.id, saved))
  } else {
    @positions.remove(user.id)
  }
}

// Whether the two differ at most in other people's positions.
pub spec fn State.looks_like(self, other: State, user: User) -> Bool {
  State { names, trail, springs, reports, positions } = self
  identical(names, other.names)
    and trail == other.trail
    and identical(springs, other.springs)
    and identical(reports, other.reports)
    and positions.row(user.id) == other.positions.row(user.id)
}

pub const database = saved_state.Database<State>.new()

// Users sign in with an email address that they've shown is theirs. Their session is in a cookie.
pub const store_options: saved_state.Options = saved_state.Options {
  members: members.Options {
    token_transport: :cookie,
    names: :confirmed_emails,
    top_role: Role.admin.rank(),  // An admin who leaves can then be removed by another.
  },
}

pub State is saved_state.Stored {
  keeps_members = true
  keeps_jobs = true
  staff_role = Role.ranger.rank()  // The lowest rank for an export that takes `Staff`.

  // This runs after every change, and nothing is saved if a rule is broken. state.tests breaks each
  // one on purpose.
  fn rules(before: State, after: State, edit tx: saved_state.Tx) {
    State { names, trail, springs, reports, positions } = after
    by_ranger = is_ranger(tx.role)

    only_own_name = names.all_changes(before.names, (member_id, _, _) => member_id == tx.user_id)
    tx.guard_rule("only a ranger can set someone else's name", only_own_name or by_ranger)

    kept_trail =
      tx.keeps_rule("only a ranger can describe the trail", trail == before.trail or by_ranger)
    proved require kept_trail

    only_rangers = springs.all_changes(before.springs, (_, _, _) => by_ranger)
    kept_springs = tx.keeps_rule("only a ranger can list or change a spring", only_rangers)
    proved require kept_springs

    none_removed = springs.all_changes(before.springs, (_, _, spring) => spring is not none)
    kept_every_spring = tx.keeps_rule("a spring is never erased", none_removed)
    proved require kept_every_spring

    is_signed = reports.all_new_values(
      before.reports,
      report => (report.writer_id, report.is_from_ranger),
      signature => signature == (tx.user_id, by_ranger),
    )
    kept_writers = tx.keeps_rule("nobody can post in someone else's name", is_signed)
    proved require kept_writers

    has_happened = reports.all_new_values(
      before.reports,
      report => report.seen_on,
      day => trail is some(described) and day <= described.date_at(tx.now),
    )
    kept_dates = tx.keeps_rule("nobody can report a day that hasn't come", has_happened)
    proved require kept_dates

    is_within_limit = reports.all_new_values(
      before.reports,
      report => report.posted_on,
      posted_on => posted_on is some(day)
        and trail?.date_at(tx.now) == day
        and (by_ranger or after.count_posts(tx.user_id, day) <= max_daily_reports),
    )
    tx.guard_rule("a hiker can't flood the board", is_within_limit)

    may_withdraw =
      reports.all_old_rows(before.reports, report => report.writer_id == tx.user_id or by_ranger)
    kept_withdrawals =
      tx.keeps_rule("only its writer or a ranger can withdraw a report", may_withdraw)
    proved require kept_withdrawals

    only_withdrawn = reports.all_changes(before.reports, (_, old_report, new_report) => {
      posted = old_report else return true
      replaced_by = new_report?.replaced_by  // The next rule says what this can be.
      posted.withdrawn_by is none
        and new_report == Report { ..posted, withdrawn_by: tx.user_id, replaced_by }
    })

    kept_reports = tx.keeps_rule("a report can only be withdrawn, and only once", only_withdrawn)
    proved require kept_reports

    only_moved = reports.all_changes(before.reports, (_, old_report, new_report) => {
      if new_report?.replaced_by == old_report?.replaced_by { return true }
      old_report is some(mistaken)
        and mistaken.writer_id == tx.user_id
        and mistaken.has_own_mile()
        and new_report?.replaced_by is some(id)
        and not before.reports.has(id)
        and reports.get(id) is some(added)
        and added.withdrawn_by is none
        and added.follow_up is none
        and (added.seen_on, added.remark) == (mistaken.seen_on, mistaken.remark)
        and added.finding.span() is some(span)
        and mistaken.finding.moved_to(span) == added.finding
    })

    kept_corrections =
      tx.keeps_rule("a correction only moves its writer's own standing report", only_moved)
    proved require kept_corrections

    only_own_position = positions.all_changes(before.positions, (id, _, position) => {
      id == tx.user_id and (position is none or position?.owner == id)
    })

    kept_positions = tx.keeps_rule("nobody can change someone else's position", only_own_position)
    proved require kept_positions

    // `invariants` would catch this too, but only by answering with a 500.
    if not tx.skips_proof {
      proved require if before.fits_the_trail() { after.fits_the_trail() }
    }
  }

  fn invariants(before: State, after: State, edit checks: saved_state.Checks) {
    length: Miles = after.trail?.length else 0
    checks.guard_rule("nothing is beyond the end of the trail", after.farthest_mile() <= length)

    has_spring = after.reports.all_new_values(
      before.reports,
      report => report.finding,
      finding => if finding is :water(id, _) { after.springs.has(id) } else { true },
    )
    checks.guard_rule("a water report's spring exists", has_spring)

    has_first = after.reports.all_new_values(
      before.reports,
      report => (report.follow_up?.obstacle_id, report.finding),
      ((obstacle_id, finding)) => {
        first = after.reports.get(obstacle_id else return true) else return false
        first.follow_up is none and first.finding.is_obstacle() and first.finding == finding
      },
    )
    checks.guard_rule("a follow-up is of a tree or a closure, at the same place", has_first)
  }
}

// Whether every listed spring and standing report is on the trail.
spec fn State.fits_the_trail(self) -> Bool {
  length: Miles = @trail?.length else 0
  (every id: Text {
    if @springs.row(id) is some(spring) and spring.is_listed { spring.mile <= length }
  })
    and every id: Text {
      if @standing_span(id) is some(span) { span.north <= length }
    }
}

pub proof fn a_new_board_fits_the_trail() { claim State {}.fits_the_trail() }

// How far north the listed springs and the standing reports reach.
pub fn State.farthest_mile(self) -> Mile {
  claim every id: Text {
    if @springs.row(id) is some(spring) and spring.is_listed { spring.mile <= result }
  }

  claim every id: Text {
    if @standing_span(id) is some(span) { span.north <= result }
  }

  // So a withdrawn report or an unlisted spring never stops the trail from being shortened.
  claim result == 0 or any id: Text {
    @standing_span(id)?.north == result
      or @springs.row(id) is some(spring) and spring.is_listed and spring.mile == result
  }

  springs = @springs.all_by(it => it.tenths).reversed().limit(1).values()
  reports = @reports.all_by(it => it.north_tenths).reversed().limit(1).values()
  max(springs.first()?.mile else 0, reports.first()?.finding.span()?.north else 0)
}

spec fn State.standing_span(self, id: Str) -> Span? {
  report = try @reports.row(id)
  if report.withdrawn_by is none { report.finding.span() } else { none }
}
