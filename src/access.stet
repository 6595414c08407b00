// Who may see and do what. Queries and mutations get their rows from these functions, and don't
// test the user themselves.
import calls
import time { Date }
import server/backend { Staff, User }
import server/private_rows
import server/store
import ./roles { Role }
import ./state { Position, Report, Spring, State, max_daily_reports }

pub fn is_ranger(user: User) -> Bool { roles.is_ranger(user.role) }
pub fn is_admin(user: User) -> Bool { roles.is_admin(user.role) }

pub fn check_ranger(user: User) {
  if not is_ranger(user) { fail calls.forbidden("Only a ranger can do that.") }
}

// ## Accounts

// Stet's `members` refuses any other change, so this only says whether to offer one.
pub fn may_change_account(staff: Staff, id: Str, rank: Int) -> Bool {
  rank < staff.role or (rank == staff.role and roles.is_admin(staff.role) and id != staff.id)
}

pub fn check_may_give_roles(staff: Staff) {
  if not roles.is_admin(staff.role) { fail calls.forbidden("You aren't allowed to do that.") }
}

pub fn check_may_invite(staff: Staff, role: Role) {
  if role is not :hiker { check_may_give_roles(staff) }
}

// ## Springs

pub fn spring(db: State, id: Str) -> Spring {
  db.springs.get(id) else fail calls.not_found("There's no such spring.")
}

pub fn spring_to_change(db: State, user: User, id: Str) -> Spring {
  check_ranger(user)
  spring(db, id)
}

// ## Reports

// A withdrawn report is only found by `own_reports`.
pub fn is_public(report: Report) -> Bool { report.withdrawn_by is none }

pub fn public_report(db: State, id: Str) -> Report {
  if db.reports.get(id) is some(report) and is_public(report) { return report }
  fail calls.not_found("There's no such report.")
}

pub fn own_reports(
  db: State,
  user: User,
) -> store.Iter<Text, Report, store.InMemory, store.ByIndex<Text>> {
  from db
  claim not result.has_started

  db.reports.all_with_key(it => it.writer, user.id)
}

// This counts one that has since been withdrawn or corrected.
pub fn has_posted(db: State, user: User, draft_id: Str) -> Bool {
  claim succeeds
    and result == any key: Text {
      db.reports.row(key) is some(report)
        and report.writer_id == user.id
        and report.draft_id == draft_id
    }

  db.reports.count_by(it => it.writer_and_draft, (user.id, draft_id)) > 0
}

pub fn has_posts_left(db: State, user: User, today: Date) -> Bool {
  is_ranger(user) or db.count_posts(user.id, today) < max_daily_reports
}

pub fn may_withdraw(user: User, report: Report) -> Bool {
  claim result == (report.writer_id == user.id or user.role >= roles.Role.ranger.rank())

  report.writer_id == user.id or is_ranger(user)
}

pub fn report_to_withdraw(db: State, user: User, id: Str) -> Report {
  report = db.reports.get(id) else fail calls.not_found("There's no such report.")
  if not may_withdraw(user, report) {
    fail calls.forbidden("Only its writer or a ranger can withdraw a report.")
  }

  report
}

pub fn may_correct(user: User, report: Report) -> Bool {
  report.writer_id == user.id and report.withdrawn_by is none and report.has_own_mile()
}

// There's no exception for rangers.
pub fn report_to_correct(db: State, user: User, id: Str) -> Report {
  report = db.reports.get(id) else fail calls.not_found("There's no such report.")
  if report.writer_id != user.id {
    fail calls.forbidden("Only its writer can correct a report's mile.")
  }

  report
}

// For a ranger who is going to withdraw them. This has the withdrawn ones too.
pub fn writers_reports(
  db: State,
  user: User,
  writer_id: Str,
) -> store.Iter<Text, Report, store.InMemory, store.ByIndex<Text>> {
  from db
  claim if succeeds { not result.has_started }

  check_ranger(user)
  db.reports.all_with_key(it => it.writer, writer_id)
}

// The queries that give addresses take `Staff`, so this only says whether to offer one.
pub fn may_see_addresses(user: User) -> Bool { is_ranger(user) }

// ## Positions

// main.stet claims that this is the only way to read one. There's no exception for rangers.
pub fn own_position(db: State, user: User) -> Position? {
  claim (result is not none) == (db.position_of(user)?.owner == user.id)

  stored = try db.position_of(user)
  stored.read(private_rows.read_as(user.id))
}
