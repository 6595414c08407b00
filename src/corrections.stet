// Correcting a report's mile. The report is withdrawn and posted again at the new place, in one
// change. So an id always means one place, and nobody's follow-up is moved to where they haven't
// been.
import calls
import server/backend { Tx, User }
import ../share/miles { Mile, Span }
import ./access
import ./reports
import ./roles
import ./rulings
import ./state { Finding, Report, State }
import ./trail

// Returns the id of the report that then stands.
export mutation correct_mile(
  user: User,
  edit db: State,
  edit tx: Tx,
  id: Text,
  span: Span,
) -> Text {
  spec saved = (old db).reports.row(id)
  claim succeeds
    == (saved is some(posted) and is_acceptable(posted, span, old db, user, (old tx).now))

  // The warning stands at the new place, and is no fresher.
  claim if succeeds {
    saved is some(posted)
      and db.reports.row(result) is some(moved)
      and is_same_kind_at(span, posted.finding, moved.finding)
      and moved.writer_id == posted.writer_id
      and moved.seen_on == posted.seen_on
      and moved.remark == posted.remark
      and moved.follow_up is none
      and moved.withdrawn_by is none
  }

  // It stands once, and nothing else changes.
  claim if fails or saved?.finding.span() == span {
    identical(db.reports, (old db).reports)
  } else {
    db.reports.row(id)?.withdrawn_by is not none
      and (old db).reports.row(result) is none
      and every key: Text {
        key == id or key == result or db.reports.row(key) == (old db).reports.row(key)
      }
  }

  // Nobody can carry off a closure that someone else has confirmed as a ranger.
  claim every key: Text {
    every mile: Mile {
      if rulings.word_on(id, key, old db) is some(word)
          and word.writer_id != user.id
          and word.is_from_ranger
          and rulings.says_still_there(word)
          and word.finding is :closure(closed)
          and closed.south <= mile <= closed.north {
        rulings.is_closed_at(mile, db) or any other_key: Text {
          rulings.word_on(id, other_key, old db) is some(opening)
            and opening.is_from_ranger
            and not rulings.says_still_there(opening)
        }
      }
    }
  }

  report = access.report_to_correct(db, user, id)
  if not report.has_own_mile() {
    fail calls.invalid("A water report or a follow-up has no mile of its own.")
  }

  if report.withdrawn_by is not none {
    fail calls.invalid("That report has already been corrected or withdrawn.")
  }

  finding = report.finding.moved_to(span) else fail calls.invalid("Give one mile.", field: "mile")
  if finding == report.finding { return id }
  reports.check_place(db, finding)
  today = trail.calendar(db, tx.now).today

  // Only a change of time zone can do this.
  if report.seen_on > today {
    fail calls.invalid("That report's day hasn't come yet on the trail. You can correct it then.")
  }

  reports.check_posts_left(db, user, today)
  new_id = tx.new_id()
  db.reports.put(id, Report { ..report, withdrawn_by: user.id, replaced_by: new_id })
  db.reports.insert(new_id, Report {
    ..report,
    is_from_ranger: access.is_ranger(user),
    finding,
    posted_on: today,
    replaced_by: none,
    draft_id: none,
  })

  new_id
}

// For a page that never heard the reply to `correct_mile`. It's true of a correction that has since
// been withdrawn or corrected again, and of one that had nothing to change.
export query has_corrected(user: User, db: State, id: Text, span: Span) -> Bool {
  report = access.report_to_correct(db, user, id)
  if report.replaced_by is some(new_id) { return db.reports.get(new_id)?.finding.span() == span }
  report.withdrawn_by is none and report.finding.span() == span
}

spec fn is_same_kind_at(span: Span, before: Finding, after: Finding) -> Bool {
  match (before, after) {
    (:fallen_tree(_), :fallen_tree(mile)) | (:tip(_), :tip(mile)) =>
      span.south == mile and span.north == mile
    (:closure(_), :closure(closed)) => closed == span
    else => false
  }
}

spec fn is_acceptable(report: Report, span: Span, db: State, user: User, now: Moment) -> Bool {
  report.writer_id == user.id
    and report.withdrawn_by is none
    and report.follow_up is none
    and match report.finding {
      :water(_, _) => false
      :fallen_tree(_) | :tip(_) => span.south == span.north
      :closure(_) => true
    }
    and (report.finding.span() == span
      or db.trail is some(described)
        and span.north <= described.length
        and report.seen_on <= described.date_at(now)
        and (roles.is_ranger(user.role) or db.count_posts(user.id, described.date_at(now)) < 200))
}
