// How each fallen tree and closure stands today, and following one up.
import calls
import time { Date }
import server/backend { Now, Tx, User }
import ../share/miles { Mile, Miles, Span }
import ../share/water { Calendar }
import ./access
import ./reports { DraftId, FollowUp, Posted, Remark, Verdict }
import ./rulings { Ruling }
import ./state { State }
import ./trail

// `first_remark` is empty if the first report is withdrawn, or is the deciding one.
pub data Obstacle {
  key id: Text,
  deciding: Posted,
  first_remark: Text,
  is_cleared: Bool,
  is_reported_open: Bool,
}

pub spec fn Obstacle.closes(self, span: Span) -> Bool {
  not @is_cleared and @deciding.finding is :closure(_) and @deciding.span == span
}

const same_tree_within: Miles = 0.2

// Whether `shown` says just what the saved reports call for.
pub spec fn is_right(shown: Obstacle, db: State, calendar: Calendar) -> Bool {
  Obstacle { id, deciding, first_remark, is_cleared, is_reported_open } = shown
  report = db.reports.row(deciding.id) else return false
  rulings.is_right(Ruling { id, report_id: deciding.id, report, is_reported_open }, db)
    and reports.is_standing(deciding, db, calendar)
    and is_cleared != rulings.says_still_there(report)
    and if db.reports.row(id) is some(first) and first.withdrawn_by is none and deciding.id != id {
      first_remark == first.remark
    } else {
      first_remark == ""
    }
}

fn show(db: State, user: User, calendar: Calendar, ruling: Ruling) -> Obstacle {
  claim if rulings.is_right(ruling, db) {
    succeeds and result.id == ruling.id and is_right(result, db, calendar)
  }

  Ruling { id, report_id, report, is_reported_open } = ruling
  first = if report_id == id { none } else { db.reports.get(id) }
  Obstacle {
    id,
    deciding: reports.show(db, user, calendar, report_id, report),
    first_remark: if first is some(it) and access.is_public(it) { Text(it.remark) } else { "" },
    is_cleared: report.is_clearing(),
    is_reported_open,
  }
}

// Whether these are the obstacles in `span`, once each, less those whose "Cleared" is stale.
pub spec fn are_the_news(all: [Obstacle], span: Span, db: State, calendar: Calendar) -> Bool {
  opaque

  (every shown in all {
    is_right(shown, db, calendar)
      and not (shown.is_cleared and shown.deciding.days_old > calendar.fresh_days)
  })
    and (every id: Text {
      if rulings.lasts_in(span, id, db) and not was_cleared_long_ago(id, db, calendar) {
        any shown in all { shown.id == id }
      }
    })
    and all.all_distinct(shown => shown.id)
}

spec fn was_cleared_long_ago(id: Str, db: State, calendar: Calendar) -> Bool {
  any key: Text {
    rulings.decides(key, id, db)
      and rulings.word_on(id, key, db) is some(report)
      and not rulings.says_still_there(report)
      and calendar.today.day_number() - report.seen_on.day_number() > calendar.fresh_days
  }
}

pub proof fn the_uncleared_are_news(
  all: [Obstacle],
  span: Span,
  db: State,
  calendar: Calendar,
  id: Text,
) {
  require are_the_news(all, span, db, calendar)

  claim if rulings.is_uncleared(id, db) and rulings.lasts_in(span, id, db) {
    any shown in all {
      shown.id == id and not shown.is_cleared and shown.deciding.span.overlap(span) is not none
    }
  }
}

pub proof fn closures_are_news(
  all: [Obstacle],
  span: Span,
  db: State,
  calendar: Calendar,
  id: Text,
  closed: Span,
) {
  require are_the_news(all, span, db, calendar)

  claim if rulings.closes(id, closed, db) and closed.overlap(span) is not none {
    any shown in all { shown.closes(closed) }
  }

  the_uncleared_are_news(all, span, db, calendar, id)
}

pub fn news_in(db: State, user: User, calendar: Calendar, span: Span) -> List<Obstacle> {
  claim succeeds and are_the_news(result, span, db, calendar)

  rulings.within(db, span)
    .filter(
      it => not it.report.is_clearing()
        or time.days_between(it.report.seen_on, calendar.today) <= calendar.fresh_days
    )
    .map(ruling => show(db, user, calendar, ruling))
}

// This is none once it's gone, just as for any other id, so it says nothing of a withdrawn report.
export query one(user: User, db: State, now: Now, id: Text) -> Obstacle? {
  claim succeeds == (db.trail is not none)
  claim if succeeds {
    if result is some(shown) {
      shown.id == id and is_right(shown, db, trail.calendar(db, now))
    } else {
      not rulings.lasts(id, db)
    }
  }

  calendar = trail.calendar(db, now)
  show(db, user, calendar, try rulings.on(db, id))
}

fn uncleared_in(db: State, user: User, calendar: Calendar, span: Span) -> List<Obstacle> {
  claim succeeds and every shown in result {
    is_right(shown, db, calendar)
      and not shown.is_cleared
      and shown.deciding.span.overlap(span) is not none
  }

  claim succeeds and every id: Text {
    if rulings.is_uncleared(id, db) and rulings.lasts_in(span, id, db) {
      any shown in result { shown.id == id }
    }
  }

  claim succeeds and result.all_distinct(shown => shown.id)

  rulings.within(db, span)
    .filter(ruling => not ruling.report.is_clearing())
    .map(ruling => show(db, user, calendar, ruling))
}

// From south to north.
export query uncleared(user: User, db: State, now: Now) -> List<Obstacle> {
  claim succeeds == (db.trail is not none)
  claim if succeeds {
    (every shown in result {
      is_right(shown, db, trail.calendar(db, now)) and not shown.is_cleared
    })
      and (every id: Text {
        if rulings.is_uncleared(id, db) {
          any shown in result { shown.id == id }
        }
      })
      and result.all_distinct(shown => shown.id)
      and every i in 1..result.size {
        result[i - 1].deciding.span.south <= result[i].deciding.span.south
      }
  }

  uncleared_in(db, user, trail.calendar(db, now), miles.anywhere)
    .sorted_by(shown => shown.deciding.span.south)
}

// The uncleared tree that a new report at `mile` is likeliest to be about.
export query tree_near(user: User, db: State, now: Now, mile: Mile) -> Obstacle? {
  claim succeeds == (db.trail is not none)
  claim if succeeds and result is some(shown) {
    is_right(shown, db, trail.calendar(db, now))
      and not shown.is_cleared
      and shown.deciding.finding is :fallen_tree(at)
      and mile - 0.2 <= at <= mile + 0.2
  }

  // No other that's within 0.2 miles is nearer, or is as near and farther south.
  claim if succeeds {
    every id: Text {
      every at: Mile {
        if rulings.is_tree_at(at, id, db)
            and rulings.is_uncleared(id, db)
            and gap(at, mile) <= 0.2 {
          result?.deciding.span.south is some(offered)
            and (gap(offered, mile) < gap(at, mile)
              or gap(offered, mile) == gap(at, mile) and offered <= at)
        }
      }
    }
  }

  calendar = trail.calendar(db, now)
  around = Span.between(
    max(mile - same_tree_within, 0),
    min(mile + same_tree_within, miles.anywhere.north),
  )
  found = uncleared_in(db, user, calendar, around)
  trees = found.filter(it => it.deciding.finding is :fallen_tree(_))
  prove every id: Text {
    every at: Mile {
      if rulings.is_tree_at(at, id, db) and rulings.is_uncleared(id, db) and gap(at, mile) <= 0.2 {
        rulings.lasts_in(around, id, db)
      }
    }
  }

  prove every id: Text {
    every at: Mile {
      if rulings.is_tree_at(at, id, db) and rulings.is_uncleared(id, db) and gap(at, mile) <= 0.2 {
        any it in trees { it.deciding.span.south == at }
      }
    }
  }

  trees.min_by(it => remoteness(it.deciding.span.south, mile))
}

// Of two that are as near, the southern comes first.
fn remoteness(tree: Mile, mile: Mile) -> Int {
  if tree < mile { 2 * (mile - tree).units } else { 2 * (tree - mile).units + 1 }
}

spec fn gap(a: Mile, b: Mile) -> Miles { max(a, b) - min(a, b) }

export mutation follow_up(
  user: User,
  edit db: State,
  edit tx: Tx,
  id: Text,
  verdict: Verdict,
  seen_on: Date,
  remark: Remark,
  draft_id: DraftId? = none,
) -> Text {
  claim if succeeds {
    rulings.lasts(id, old db)
      and rulings.word_on(id, result, db) is some(saved)
      and saved.follow_up?.verdict == verdict
      and saved.seen_on == seen_on
      and saved.remark == remark
      and saved.draft_id == draft_id
      and every key: Text {
        if rulings.word_on(id, key, old db) is some(other) { other.finding == saved.finding }
      }
  }

  // It never changes or withdraws another report.
  claim if succeeds {
    (old db).reports.row(result) is none and db.reports.differs_only_at((old db).reports, result)
  }

  claim every key: Text {
    if rulings.word_on(id, key, old db) is some(report)
        and rulings.says_still_there(report)
        and reports.is_acceptable(report.finding, seen_on, remark, old db, user, (old tx).now)
        and not reports.is_posted(draft_id, old db, user) {
      succeeds
    }
  }

  claim if reports.is_posted(draft_id, old db, user) { fails }

  ruling = rulings.on(db, id) else fail calls.not_found("That tree or closure isn't on the board.")
  follows = FollowUp { obstacle_id: id, verdict }
  reports.save(user, edit db, edit tx, ruling.report.finding, follows, seen_on, remark, draft_id)
}
