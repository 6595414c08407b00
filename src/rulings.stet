// Which report decides whether a fallen tree or a closure is still there.
import ../share/miles { Mile, Span }
import ./state { Finding, Report, State }

// `report` is the one that decides the obstacle with this `id`.
pub data Ruling { id: Text, report_id: Text, report: Report, is_reported_open: Bool }

// ## The rules

// The report with this key, if it's a standing one about the obstacle with this id.
pub spec fn word_on(id: Str, key: Str, db: State) -> Report? {
  report = try db.reports.row(key)
  is_about_it = if report.follow_up is some(it) { it.obstacle_id == id } else { key == id }
  if is_about_it
      and report.withdrawn_by is none
      and report.finding is :fallen_tree(_) | :closure(_) {
    report
  } else {
    none
  }
}

pub spec fn says_still_there(report: Report) -> Bool {
  if report.follow_up is some(it) { it.verdict is :still_there } else { true }
}

pub spec fn lasts(id: Str, db: State) -> Bool {
  any key: Text {
    word_on(id, key, db) is some(report) and says_still_there(report)
  }
}

// Whether it's a closure that a ranger has reported or confirmed.
spec fn is_held(id: Str, db: State) -> Bool {
  any key: Text {
    word_on(id, key, db) is some(report)
      and report.finding is :closure(_)
      and report.is_from_ranger
      and says_still_there(report)
  }
}

spec fn may_decide(report: Report, id: Str, db: State) -> Bool {
  says_still_there(report) or report.is_from_ranger or not is_held(id, db)
}

spec fn beats(report: Report, other: Report) -> Bool {
  if report.seen_on.day_number() != other.seen_on.day_number() {
    report.seen_on.day_number() > other.seen_on.day_number()
  } else if report.is_from_ranger != other.is_from_ranger {
    report.is_from_ranger
  } else {
    says_still_there(report) and not says_still_there(other)
  }
}

// Whether the report with this key is one that can decide, and no other that can beats it.
pub spec fn decides(key: Str, id: Str, db: State) -> Bool {
  word_on(id, key, db) is some(report) and may_decide(report, id, db) and every other_key: Text {
    if word_on(id, other_key, db) is some(other) and may_decide(other, id, db) {
      not beats(other, report)
    }
  }
}

// Whether it would be cleared if every report could decide.
spec fn was_last_seen_cleared(id: Str, db: State) -> Bool {
  any key: Text {
    word_on(id, key, db) is some(report)
      and not says_still_there(report)
      and every other_key: Text {
        if word_on(id, other_key, db) is some(other) { not beats(other, report) }
      }
  }
}

pub spec fn is_right(ruling: Ruling, db: State) -> Bool {
  Ruling { id, report_id, report, is_reported_open } = ruling
  lasts(id, db)
    and word_on(id, report_id, db) == report
    and decides(report_id, id, db)
    and is_reported_open == (says_still_there(report) and was_last_seen_cleared(id, db))
    and every key: Text {
      if word_on(id, key, db) is some(other) { other.finding == report.finding }
    }
}

pub spec fn is_uncleared(id: Str, db: State) -> Bool {
  any key: Text {
    decides(key, id, db) and word_on(id, key, db) is some(report) and says_still_there(report)
  }
}

spec fn is_cleared(id: Str, db: State) -> Bool {
  any key: Text {
    decides(key, id, db) and word_on(id, key, db) is some(report) and not says_still_there(report)
  }
}

// Whether a standing report says that this span is closed, and no "Cleared" has overruled it.
pub spec fn is_closed(span: Span, db: State) -> Bool {
  any key: Text {
    db.reports.row(key) is some(report)
      and report.withdrawn_by is none
      and report.finding == Finding.closure(span)
      and says_still_there(report)
      and not is_cleared(report.obstacle_id(key), db)
  }
}

// Whether an uncleared closure covers this mile, however stale it is.
pub spec fn is_closed_at(mile: Mile, db: State) -> Bool {
  any span: Span { is_closed(span, db) and span.south <= mile <= span.north }
}

pub spec fn are_the_closures(spans: [Span], db: State) -> Bool {
  every span: Span { spans.has(span) == is_closed(span, db) }
}

// Whether a "Still there" stands for the obstacle, somewhere in `span`.
pub spec fn lasts_in(span: Span, id: Str, db: State) -> Bool {
  any key: Text {
    word_on(id, key, db) is some(report)
      and says_still_there(report)
      and report.finding.span() is some(place)
      and place.south <= span.north
      and span.south <= place.north
  }
}

// ## Working them out

// This is none if the obstacle is gone, or there never was one with this id.
pub fn on(db: State, id: Str) -> Ruling? {
  claim if result is some(ruling) {
    ruling.id == id and is_right(ruling, db)
  } else {
    not lasts(id, db)
  }

  // Of two that tie, the first in this list is chosen, which is the last to be posted.
  found = db.reports.all_by(it => it.obstacle_and_day).under(id).reversed().to_list()
  if found.all(((_, report)) => report.is_clearing()) { return none }
  needs_ranger =
    found.any(((_, it)) => it.finding is :closure(_) and it.is_from_ranger and not it.is_clearing())

  (report_id, report) = found
      .filter(((_, it)) => not needs_ranger or it.is_from_ranger or not it.is_clearing())
      .max_by(((_, it)) => weight(it))
    else panic("a \"Still there\" can always decide")
  if found.any(((_, it)) => it.finding != report.finding) {
    panic("a follow-up is checked to be at the same place before it's saved")
  }

  is_reported_open =
    not report.is_clearing() and found.any(((_, it)) => weight(it) > weight(report))
  Ruling { id, report_id, report, is_reported_open }
}

fn weight(report: Report) -> Int {
  4 * Int(report.seen_on.day_number())
    + (if report.is_from_ranger { 2 } else { 0 })
    + (if report.is_clearing() { 0 } else { 1 })
}

// The spans of the uncleared closures.
pub fn closures(db: State) -> List<Span> {
  claim are_the_closures(result, db)

  // Only one that somebody has found open needs a ruling.
  reopened = Set.of(
    obstacles_of(db.reports.all_by(it => it.reopening_tenths).to_list())
      .filter(id => on(db, id)?.report.is_clearing() == true)
  )
  spans = db.reports
    .all_by(it => it.closure_tenths)
    .to_list()
    .filter(((key, report)) => not reopened.has(report.obstacle_id(key)))
    .map(((_, report)) => report.finding.span() else panic("a closure has a span"))
  Set.of(spans).into_list()
}

// The obstacles that are at least partly in `span`, cleared or not. The last to be reported is
// first.
pub fn within(db: State, span: Span) -> List<Ruling> {
  claim every ruling in result { is_right(ruling, db) and lasts_in(span, ruling.id, db) }
  claim every id: Text {
    if lasts_in(span, id, db) {
      any ruling in result { ruling.id == id }
    }
  }

  claim result.all_distinct(ruling => ruling.id)

  (south, north) = (span.south.units, span.north.units)
  trees = db.reports.all_by(it => it.tree_tenths).from(south).through(north).to_list()
  closed = db.reports
    .all_by(it => it.closure_tenths)
    .through(north)
    .to_list()
    .filter(((_, report)) => report.finding is :closure(it) and it.north >= span.south)
  obstacles_of(trees + closed)
    .sorted()
    .reversed()
    .map(id => on(db, id) else panic("an obstacle lasts while a \"Still there\" stands"))
}

// The id of each obstacle that these reports are about, once.
fn obstacles_of(found: [(Text, Report)]) -> List<Text> {
  Set.of(found.map(((key, report)) => report.obstacle_id(key))).into_list()
}
