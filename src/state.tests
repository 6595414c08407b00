// These tests break each rule on purpose. The mutations never do, so nothing else would notice if
// one were weakened.

const sample_trail = Trail {
  name: "Juniper Crest Trail",
  south_end: "Border Monument",
  north_end: "Granite Pass",
  length: 120,
  fresh_days: 7,
  time_zone: "UTC",
}

const seep = Spring { name: "Willow Seep", mile: 20, directions: "" }

fn sample_state() -> State {
  var sample = State { trail: sample_trail }
  sample.springs.insert("seep", seep)
  sample
}

// Returns whether the rules let this person make the edit. Rae is a ranger, and the rest are
// hikers.
fn is_allowed(user_id: Str, make_edit: fn(edit State)) -> Bool {
  role: Role = if user_id == "rae" { :ranger } else { :hiker }
  before = sample_state()
  var after = copy before, tx = saved_state.fake_tx(user_id, Moment.epoch(), role.rank())
  make_edit(edit after)
  saved_state.run_rules(before, after, edit tx)
  tx.broken_rule is none
}

test "only a ranger can set someone else's name" {
  expect is_allowed(each("ann", "rae"), db => db.names.put("ann", "Ann"))
  expect not is_allowed("bo", db => db.names.put("ann", "Ann"))
}

test "only a ranger can describe the trail" {
  changed = Trail { ..sample_trail, fresh_days: 60 }
  expect is_allowed("rae", db => { db.trail = changed })
  expect not is_allowed("ann", db => { db.trail = changed })
}

test "only a ranger can list or change a spring, and nobody can erase one" {
  (id, moved) = (each("seep", "new"), Spring { ..seep, mile: 21 })
  expect is_allowed("rae", db => db.springs.put(id, moved))
  expect not is_allowed("ann", db => db.springs.put(id, moved))
  expect not is_allowed("rae", db => db.springs.remove("seep"))
}

test "nothing is beyond the end of the trail" {
  expect is_allowed("rae", db => db.springs.put("new", Spring { ..seep, mile: 120 }))
  expect not is_allowed("rae", db => db.springs.put("new", Spring { ..seep, mile: 120.1 }))
  expect not is_allowed("rae", db => { db.trail = Trail { ..sample_trail, length: 19.9 } })
}
