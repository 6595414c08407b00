// These tests break each rule on purpose. The mutations never do, so nothing else would notice if
// one were weakened.

const sample_trail = Trail {
  name: "Juniper Crest Trail",
  south_end: "Border Monument",
  north_end: "Granite Pass",
  length: 120,
  fresh_days: 7,
  time_zone: "UTC",
}

const seep = Spring { name: "Willow Seep", mile: 20, directions: "" }

// The rules are run on this report's day.
const anns_report = Report {
  writer_id: "ann",
  is_from_ranger: false,
  finding: :water("seep", :dry),
  seen_on: Date { year: 1970, month: 1, day: 1 },
  remark: "",
  posted_on: Date { year: 1970, month: 1, day: 1 },
}

fn withdrawn_by(user_id: Str) -> Report { Report { ..anns_report, withdrawn_by: Text(user_id) } }

pub fn sample_state() -> State {
  var sample = State { trail: sample_trail }
  sample.springs.insert("seep", seep)
  sample.reports.insert("standing", anns_report)
  sample.reports.insert("withdrawn", withdrawn_by("rae"))
  sample
}

// Returns whether the rules let this person make the edit. Rae is a ranger, and the rest are
// hikers.
fn is_allowed(user_id: Str, make_edit: fn(edit State)) -> Bool {
  role: Role = if user_id == "rae" { :ranger } else { :hiker }
  before = sample_state()
  var after = copy before, tx = saved_state.fake_tx(user_id, Moment.epoch(), role.rank())
  make_edit(edit after)
  saved_state.run_rules(before, after, edit tx)
  tx.broken_rule is none
}

test "only a ranger can set someone else's name" {
  expect is_allowed(each("ann", "rae"), db => db.names.put("ann", "Ann"))
  expect not is_allowed("bo", db => db.names.put("ann", "Ann"))
}

test "only a ranger can describe the trail" {
  changed = Trail { ..sample_trail, fresh_days: 60 }
  expect is_allowed("rae", db => { db.trail = changed })
  expect not is_allowed("ann", db => { db.trail = changed })
}

test "only a ranger can list or change a spring, and nobody can erase one" {
  (id, moved) = (each("seep", "new"), Spring { ..seep, mile: 21 })
  expect is_allowed("rae", db => db.springs.put(id, moved))
  expect not is_allowed("ann", db => db.springs.put(id, moved))
  expect not is_allowed("rae", db => db.springs.remove("seep"))
}

test "nothing is beyond the end of the trail" {
  expect is_allowed("rae", db => db.springs.put("new", Spring { ..seep, mile: 120 }))
  expect not is_allowed("rae", db => db.springs.put("new", Spring { ..seep, mile: 120.1 }))
  expect not is_allowed("rae", db => { db.trail = Trail { ..sample_trail, length: 19.9 } })
}

fn may_post(user_id: Str, report: Report) -> Bool {
  is_allowed(user_id, db => db.reports.put("new", report))
}

test "nobody can post in someone else's name, or pose as a ranger" {
  expect may_post("ann", anns_report)
  expect not may_post(each("bo", "rae"), anns_report)
  expect not may_post("ann", Report { ..anns_report, is_from_ranger: true })
}

test "a report is of a day that has come, and a place that exists" {
  expect not may_post("ann", Report {
    ..anns_report,
    seen_on: Date { year: 1970, month: 1, day: 2 },
  })

  expect not may_post("ann", Report { ..anns_report, finding: :water("mirage", :flowing) })
  expect not may_post("ann", Report { ..anns_report, finding: :closure(Span.between(9, 120.1)) })
}

test "a follow-up is of a first report of a tree or a closure, at the same place" {
  (finding, is_obstacle): (Finding, Bool) = each(
    (:fallen_tree(27), true),
    (:closure(Span.at(27)), true),
    (:tip(27), false),
    (:water("seep", :dry), false),
  )
  first = Report { ..anns_report, finding }
  (id, is_moved) = (each("first", "second", "mirage"), each(true, false))
  expect is_allowed("ann", db => {
    db.reports.put("first", first)
    db.reports.put("second", Report {
      ..first,
      follow_up: FollowUp { obstacle_id: "first", verdict: :still_there },
    })

    db.reports.put("third", Report {
      ..first,
      finding: if is_moved { :fallen_tree(27.1) } else { finding },
      follow_up: FollowUp { obstacle_id: id, verdict: :cleared },
    })
  }) == (is_obstacle and id == "first" and not is_moved)
}

test "no change saves over 200 reports in a day for a hiker, or counts one toward another day" {
  (user_id, count) = (each("bo", "rae"), each(200, 201))
  report = Report { ..anns_report, writer_id: user_id, is_from_ranger: user_id == "rae" }
  expect is_allowed(user_id, db => {
    for i in 0..count { db.reports.put("{i}", report) }
  }) == (user_id == "rae" or count == 200)

  expect not may_post("ann", Report { ..anns_report, posted_on: none })
  expect not may_post("ann", Report { ..anns_report, posted_on: anns_report.seen_on.plus_days(-1) })
}

test "only its writer or a ranger can withdraw a report" {
  user_id = each("ann", "bo", "rae")
  expect is_allowed(user_id, db => db.reports.put("standing", withdrawn_by(user_id)))
    == (user_id != "bo")
}

test "nobody can reword, erase or restore a report" {
  user_id = each("ann", "rae")
  expect not is_allowed(user_id, db => db.reports.put("standing", Report {
    ..anns_report,
    remark: "!",
  }))

  expect not is_allowed(user_id, db => db.reports.remove("standing"))
  expect not is_allowed(user_id, db => db.reports.put("withdrawn", anns_report))
}

// Returns whether the rules let this person save `added` as a correction of `mistaken`.
fn may_replace(user_id: Str, mistaken: Report, added: Report, withdraws: Bool = true) -> Bool {
  role: Role = if user_id == "rae" { :ranger } else { :hiker }
  var before = sample_state()
  before.reports.insert("mistaken", mistaken)
  var after = copy before, tx = saved_state.fake_tx(user_id, Moment.epoch(), role.rank())
  withdrawn_by: Text? = if withdraws { Text(user_id) } else { none }
  after.reports.put("mistaken", Report { ..mistaken, withdrawn_by, replaced_by: "added" })
  after.reports.insert("added", Report {
    ..added,
    writer_id: user_id,
    is_from_ranger: role is :ranger,
  })

  saved_state.run_rules(before, after, edit tx)
  tx.broken_rule is none
}

test "a correction only moves its writer's own standing report" {
  tree = Report {
    ..anns_report,
    finding: :fallen_tree(72),
    seen_on: Date { year: 1969, month: 12, day: 1 },
  }

  moved = Report { ..tree, finding: :fallen_tree(27) }
  expect may_replace("ann", tree, moved)
  expect not may_replace("rae", tree, moved)
  expect not may_replace("ann", tree, moved, withdraws: false)
  expect not may_replace("ann", Report { ..tree, withdrawn_by: "ann" }, moved)
  expect not may_replace("ann", Report { ..tree, finding: anns_report.finding }, moved)

  follow_up = FollowUp { obstacle_id: "mistaken", verdict: :still_there }
  expect not may_replace("ann", Report { ..tree, follow_up }, moved)
  for changed in [
    Report { ..moved, seen_on: anns_report.seen_on },
    Report { ..moved, remark: "!" },
    Report { ..moved, finding: :tip(27) },
    Report { ..moved, withdrawn_by: "ann" },
    Report { ..tree, follow_up },
  ] {
    expect not may_replace("ann", tree, changed)
  }

  expect not may_post("ann", Report { ..tree, replaced_by: "standing" })
}

test "nobody can save a position for someone else, or hand theirs over" {
  walk = Walk { mile: 5, direction: :northbound, pace: 15, days: 5 }
  anns = Private("ann", Position { walk, saved_on: anns_report.seen_on })
  expect is_allowed("ann", db => db.positions.put("ann", anns))
  expect not is_allowed("rae", db => db.positions.put(each("ann", "rae"), anns))
}
