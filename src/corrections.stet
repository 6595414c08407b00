// Correcting a report's mile. The report is withdrawn and posted again at the new place, in one
// change. So an id always means one place, and nobody's follow-up is moved to where they haven't
// been.
import calls
import server/backend { Tx, User }
import ../share/miles { Span }
import ./access
import ./reports
import ./roles
import ./state { Report, State }
import ./trail

// Returns the id of the report that then stands.
export mutation correct_mile(
  user: User,
  edit db: State,
  edit tx: Tx,
  id: Text,
  span: Span,
) -> Text {
  report = access.report_to_correct(db, user, id)
  if not report.has_own_mile() {
    fail calls.invalid("A water report or a follow-up has no mile of its own.")
  }

  if report.withdrawn_by is not none {
    fail calls.invalid("That report has already been corrected or withdrawn.")
  }

  finding = report.finding.moved_to(span) else fail calls.invalid("Give one mile.", field: "mile")
  if finding == report.finding { return id }
  reports.check_place(db, finding)
  today = trail.calendar(db, tx.now).today

  // Only a change of time zone can do this.
  if report.seen_on > today {
    fail calls.invalid("That report's day hasn't come yet on the trail. You can correct it then.")
  }

  reports.check_posts_left(db, user, today)
  new_id = tx.new_id()
  db.reports.put(id, Report { ..report, withdrawn_by: user.id, replaced_by: new_id })
  db.reports.insert(new_id, Report {
    ..report,
    is_from_ranger: roles.is_ranger(user.role),
    finding,
    posted_on: today,
    replaced_by: none,
  })

  new_id
}
