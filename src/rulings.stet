// Which report decides whether a fallen tree or a closure is still there.
import ../share/miles { Mile, Span }
import ./state { Finding, Report, State }

// `report` is the one that decides the obstacle with this `id`.
pub data Ruling { id: Text, report_id: Text, report: Report, is_reported_open: Bool }

// ## The rules

// The report with this key, if it's a standing one about the obstacle with this id.
pub spec fn word_on(id: Str, key: Str, db: State) -> Report? {
  report = try db.reports.row(key)
  is_about_it = if report.follow_up is some(it) { it.obstacle_id == id } else { key == id }
  if is_about_it
      and report.withdrawn_by is none
      and report.finding is :fallen_tree(_) | :closure(_) {
    report
  } else {
    none
  }
}

pub spec fn says_still_there(report: Report) -> Bool {
  if report.follow_up is some(it) { it.verdict is :still_there } else { true }
}

pub spec fn lasts(id: Str, db: State) -> Bool {
  any key: Text {
    word_on(id, key, db) is some(report) and says_still_there(report)
  }
}

// Whether it's a closure that a ranger has reported or confirmed.
spec fn is_held(id: Str, db: State) -> Bool {
  any key: Text {
    word_on(id, key, db) is some(report)
      and report.finding is :closure(_)
      and report.is_from_ranger
      and says_still_there(report)
  }
}

spec fn may_decide(report: Report, id: Str, db: State) -> Bool {
  says_still_there(report) or report.is_from_ranger or not is_held(id, db)
}

spec fn beats(report: Report, other: Report) -> Bool {
  if report.seen_on.day_number() != other.seen_on.day_number() {
    report.seen_on.day_number() > other.seen_on.day_number()
  } else if report.is_from_ranger != other.is_from_ranger {
    report.is_from_ranger
  } else {
    says_still_there(report) and not says_still_there(other)
  }
}

// Whether the report with this key is one that can decide, and no other that can beats it.
pub spec fn decides(key: Str, id: Str, db: State) -> Bool {
  word_on(id, key, db) is some(report) and may_decide(report, id, db) and every other_key: Text {
    if word_on(id, other_key, db) is some(other) and may_decide(other, id, db) {
      not beats(other, report)
    }
  }
}

// Whether it would be cleared if every report could decide.
spec fn was_last_seen_cleared(id: Str, db: State) -> Bool {
  any key: Text {
    word_on(id, key, db) is some(report)
      and not says_still_there(report)
      and every other_key: Text {
        if word_on(id, other_key, db) is some(other) { not beats(other, report) }
      }
  }
}

pub spec fn is_right(ruling: Ruling, db: State) -> Bool {
  Ruling { id, report_id, report, is_reported_open } = ruling
  lasts(id, db)
    and word_on(id, report_id, db) == report
    and decides(report_id, id, db)
    and is_reported_open == (says_still_there(report) and was_last_seen_cleared(id, db))
    and every key: Text {
      if word_on(id, key, db) is some(other) { other.finding == report.finding }
    }
}

pub spec fn is_uncleared(id: Str, db: State) -> Bool {
  any key: Text {
    decides(key, id, db) and word_on(id, key, db) is some(report) and says_still_there(report)
  }
}

// Whether the obstacle with this id is an uncleared closure of `span`.
pub spec fn closes(id: Str, span: Span, db: State) -> Bool {
  any key: Text {
    decides(key, id, db)
      and word_on(id, key, db) is some(report)
      and says_still_there(report)
      and report.finding == Finding.closure(span)
  }
}

spec fn is_reopened(id: Str, db: State) -> Bool {
  any key: Text {
    decides(key, id, db)
      and word_on(id, key, db) is some(report)
      and report.finding is :closure(_)
      and not says_still_there(report)
  }
}

// Whether a standing report says that this span is closed, and no "Cleared" has overruled it.
pub spec fn is_closed(span: Span, db: State) -> Bool {
  any key: Text {
    db.reports.row(key) is some(report)
      and report.withdrawn_by is none
      and report.finding == Finding.closure(span)
      and says_still_there(report)
      and not is_reopened(report.obstacle_id(key), db)
  }
}

// Whether an uncleared closure covers this mile, however stale it is.
pub spec fn is_closed_at(mile: Mile, db: State) -> Bool {
  opaque

  any span: Span { is_closed(span, db) and span.south <= mile <= span.north }
}

pub spec fn are_the_closures(spans: [Span], db: State) -> Bool {
  opaque

  every span: Span { spans.has(span) == is_closed(span, db) }
}

// Whether a "Still there" stands for the obstacle, somewhere in `span`.
pub spec fn lasts_in(span: Span, id: Str, db: State) -> Bool {
  any key: Text {
    word_on(id, key, db) is some(report) and is_confirmed_in(span, report)
  }
}

spec fn is_confirmed_in(span: Span, report: Report) -> Bool {
  says_still_there(report)
    and report.finding.span() is some(place)
    and place.south <= span.north
    and span.south <= place.north
}

pub spec fn is_tree_at(mile: Mile, id: Str, db: State) -> Bool {
  any key: Text {
    word_on(id, key, db) is some(report)
      and says_still_there(report)
      and report.finding == Finding.fallen_tree(mile)
  }
}

// ## The harms

// While a ranger's word for a closure stands, all of it stays closed, whatever hikers have posted
// or withdrawn. Only a ranger who has seen it open on a later day can change that.
pub proof fn only_a_ranger_reopens(db: State, id: Text, key: Text, mile: Mile) {
  claim if word_on(id, key, db) is some(closing)
      and closing.is_from_ranger
      and says_still_there(closing)
      and closing.finding is :closure(span)
      and span.south <= mile <= span.north {
    is_closed_at(mile, db) or any other_key: Text {
      word_on(id, other_key, db) is some(opening)
        and opening.is_from_ranger
        and not says_still_there(opening)
        and opening.seen_on.day_number() > closing.seen_on.day_number()
    }
  }
}

// `other` is the board as it would be if the withdrawn report with this key had never been posted.
pub proof fn a_withdrawn_report_changes_nothing(db: State, other: State, key: Text) {
  require db.reports.row(key)?.withdrawn_by is not none and other.reports.row(key) is none
  require db.reports.differs_only_at(other.reports, key)

  claim every id: Text { lasts(id, db) == lasts(id, other) }
  claim every ruling: Ruling { is_right(ruling, db) == is_right(ruling, other) }
  claim every span: Span { is_closed(span, db) == is_closed(span, other) }

  prove every id: Text {
    every it: Text { word_on(id, it, db) == word_on(id, it, other) }
  }

  prove every id: Text { is_held(id, db) == is_held(id, other) }
  prove every id: Text {
    every it: Text { decides(it, id, db) == decides(it, id, other) }
  }

  prove every id: Text { lasts(id, db) == lasts(id, other) }
  prove every id: Text {
    was_last_seen_cleared(id, db) == was_last_seen_cleared(id, other)
  }

  prove every id: Text { is_reopened(id, db) == is_reopened(id, other) }
}

// ## Working them out

// This is none if the obstacle is gone, or there never was one with this id.
pub fn on(db: State, id: Str) -> Ruling? {
  claim if result is some(ruling) {
    ruling.id == id and is_right(ruling, db)
  } else {
    not lasts(id, db)
  }

  found = history(db, id)
  if found.all(((_, report)) => report.is_clearing()) { return none }
  needs_ranger =
    found.any(((_, it)) => it.finding is :closure(_) and it.is_from_ranger and not it.is_clearing())

  // Of two that tie, this gives the first in the list, which is the last to be posted.
  (report_id, report) = found
      .filter(((_, it)) => not needs_ranger or it.is_from_ranger or not it.is_clearing())
      .max_by(((_, it)) => weight(it))
    else panic("a \"Still there\" can always decide")
  if found.any(((_, it)) => it.finding != report.finding) {
    panic("a follow-up is checked to be at the same place before it's saved")
  }

  is_reported_open =
    not report.is_clearing() and found.any(((_, it)) => weight(it) > weight(report))
  prove every (_, it) in found { beats(it, report) == (weight(it) > weight(report)) }
  prove word_on(id, report_id, db) == report and may_decide(report, id, db)
  prove every (_, it) in found {
    if may_decide(it, id, db) { not beats(it, report) }
  }

  spec last = found.max_by(((_, it)) => weight(it))
  prove last is some((key, top))
    and word_on(id, key, db) == top
    and every (_, it) in found { not beats(it, top) }
  prove if is_reported_open { last is some((_, top)) and not says_still_there(top) }
  Ruling { id, report_id, report, is_reported_open }
}

fn history(db: State, id: Str) -> List<(Text, Report)> {
  claim every (key, report) in result { word_on(id, key, db) == report }
  claim every key: Text {
    if word_on(id, key, db) is some(report) {
      any (found_key, found) in result { found_key == key and found == report }
    }
  }

  db.reports.all_by(it => it.obstacle_and_day).under(id).reversed().to_list()
}

fn weight(report: Report) -> Int {
  4 * Int(report.seen_on.day_number())
    + (if report.is_from_ranger { 2 } else { 0 })
    + (if report.is_clearing() { 0 } else { 1 })
}

// The spans of the uncleared closures.
pub fn closures(db: State) -> List<Span> {
  claim are_the_closures(result, db)

  open = reopened(db)
  found = closure_reports(db)
  prove every (key, report) in found { word_on(report.obstacle_id(key), key, db) == report }
  prove every (key, report) in found { lasts(report.obstacle_id(key), db) }
  prove every (key, report) in found {
    open.has(report.obstacle_id(key)) == is_reopened(report.obstacle_id(key), db)
  }

  spans = found
    .filter(((key, report)) => not open.has(report.obstacle_id(key)))
    .map(((_, report)) => report.finding.span() else panic("a closure has a span"))
  prove every span in spans { is_closed(span, db) }
  prove every span: Span {
    if is_closed(span, db) { spans.has(span) }
  }

  Set.of(spans).into_list()
}

// The ids of the cleared closures. Only one that somebody has found open needs a ruling.
fn reopened(db: State) -> Set<Text> {
  claim every id: Text {
    if lasts(id, db) { result.has(id) == is_reopened(id, db) }
  }

  found = db.reports.all_by(it => it.reopening_tenths).to_list()
  ids = obstacles_of(found)
  prove every id: Text {
    if is_reopened(id, db) {
      any (key, report) in found { report.obstacle_id(key) == id }
    }
  }

  Set.of(ids.filter(id => is_closure_cleared(db, id)))
}

fn is_closure_cleared(db: State, id: Str) -> Bool {
  claim if lasts(id, db) { result == is_reopened(id, db) }

  ruling = on(db, id) else return false
  ruling.report.finding is :closure(_) and ruling.report.is_clearing()
}

// The obstacles that are at least partly in `span`, cleared or not. The last to be reported is
// first.
pub fn within(db: State, span: Span) -> List<Ruling> {
  claim every ruling in result { is_right(ruling, db) and lasts_in(span, ruling.id, db) }
  claim every id: Text {
    if lasts_in(span, id, db) {
      any ruling in result { ruling.id == id }
    }
  }

  claim result.all_distinct(ruling => ruling.id)

  ids = ids_within(db, span)
  ids.map(id => on(db, id) else panic("an obstacle lasts while a \"Still there\" stands"))
}

fn ids_within(db: State, span: Span) -> List<Text> {
  claim every id: Text { result.has(id) == lasts_in(span, id, db) }
  claim result.all_distinct(id => id)

  trees = tree_reports(db, span)
  closed =
    closure_reports(db).filter(((_, report)) => report.finding.span()?.overlap(span) is not none)
  prove every (key, report) in trees + closed {
    word_on(report.obstacle_id(key), key, db) == report and is_confirmed_in(span, report)
  }

  ids = obstacles_of(trees + closed)
  prove every id in ids { lasts_in(span, id, db) }
  prove every id: Text {
    if lasts_in(span, id, db) { ids.has(id) }
  }

  ids.sorted().reversed()
}

// Each standing "Still there" of a tree in `span`.
fn tree_reports(db: State, span: Span) -> List<(Text, Report)> {
  claim every (key, report) in result {
    db.reports.row(key) == report
      and confirms(report)
      and report.finding is :fallen_tree(mile)
      and span.has(mile)
  }

  claim every key: Text {
    if db.reports.row(key) is some(report)
        and confirms(report)
        and report.finding is :fallen_tree(mile)
        and span.has(mile) {
      any (found_key, _) in result { found_key == key }
    }
  }

  db.reports.all_by(it => it.tree_tenths).from(span.south.units).through(span.north.units).to_list()
}

// Each standing "Still there" of a closure.
fn closure_reports(db: State) -> List<(Text, Report)> {
  claim every (key, report) in result {
    db.reports.row(key) == report and confirms(report) and report.finding is :closure(_)
  }

  claim every key: Text {
    if db.reports.row(key) is some(report) and confirms(report) and report.finding is :closure(_) {
      any (found_key, _) in result { found_key == key }
    }
  }

  db.reports.all_by(it => it.closure_tenths).to_list()
}

spec fn confirms(report: Report) -> Bool {
  report.withdrawn_by is none and says_still_there(report)
}

// The id of each obstacle that these reports are about, once.
fn obstacles_of(found: [(Text, Report)]) -> List<Text> {
  claim every id: Text {
    result.has(id) == any (key, report) in found { report.obstacle_id(key) == id }
  }

  claim result.all_distinct(id => id)

  Set.of(found.map(((key, report)) => report.obstacle_id(key))).into_list()
}
