import tasks
import test_tabs { css }
import server/scenarios { TestClient, anonymous, kill, start, wait }
import ../share/miles { Mile }
import ./account { signed_in }
import ./boards { Board, set_up_board, set_up_mistake }
import ./clocks { put_away }
import ./main { play }
import ./obstacles { obstacle_notes, say, standing_of, stretches }
import ./people { id_of }
import ./reports { day_before_scene, logged, post_report }
import ./trail { change_trail, juniper_crest }
import ./springs
import ./outlook

with scenarios

pub fn correct(writer: TestClient, id: Str, mile: Mile, to: Mile? = none) -> Text {
  writer.send(Server.corrections.correct_mile(id, Span.between(mile, to else mile)))
}

// The miles of the trees in everyone's Reports.
pub fn tree_miles(reader: TestClient) -> List<Mile> {
  logged(reader).filter(it => it.finding is :fallen_tree(_)).map(it => it.span.south)
}

test "a corrected tree is only at its new mile, and no longer keeps the trail from being shortened" {
  play(() => {
    Board { rae, ann, bo, tree, .. } = set_up_mistake()
    shorter = trail.Details { ..juniper_crest, length: 71.5 }
    expect change_trail(rae, shorter) fails e
      and e.message == "The board has notes as far as mile 72.0."

    id = correct(bo, tree, 27)
    shown = logged(ann)[0]
    expect (shown.id, shown.writer, shown.remark, shown.days_old) == (id, "bo", "Big pine", 30)
    expect tree_miles(ann) == [27] and ann.send(Server.obstacles.one(tree)) is none
    change_trail(rae, shorter)
  })
}

test "stretches go by a closure's new miles, until it's corrected again or withdrawn"
    with test_tabs {
  play(() => {
    Board { rae, ann, closure, .. } = set_up_mistake()
    expect stretches(ann) == [4.2, 47.1]
    second = correct(rae, closure, 41, to: 45.5)
    expect stretches(ann) == [4.2, 13.8, 33.3]
    tab = ann.open_tab("/")
    expect not tab.is_visible("In a closure") and tab.count(css(".ground .closed")) == 1
    expect obstacle_notes(tab, 2) == ["Trail closed miles 41.0 to 45.5 Stale"]
    expect tab.texts(css("#day-2 .distance")) == ["in 18.0 mi", "in 21.0 mi"]
    expect tab.texts(css("#day-2 .note:not(:has(.spring-status)) .byline > *"))
      == ["rae, 9 days ago (Feb 20)", "Ranger"]

    third = correct(rae, second, 24.2, to: 30)
    expect stretches(ann) == [18, 33.3]
    _ = rae.send(Server.reports.withdraw(third))
    expect stretches(ann) == [4.2, 13.8, 33.3]
    for address in ["/", "/springs"] {
      tab.visit(address)
      expect tab.count(css(".ground")) == 1 and tab.count(css(".ground .closed")) == 0
    }
  })
}

test "a corrected tip goes stale when it would have, with a signal or without" with test_tabs {
  set_time_limit(3m)
  play(() => {
    Board { ann, cy, .. } = set_up_mistake()
    _ = correct(cy, post_report(cy, :tip(5), days_ago: 7, remark: "Good camp"), 50)
    tab = ann.open_tab("/")
    expect tab.texts(css("#day-3 .distance")) == ["in 30.0 mi"] and tab.is_visible("Good camp")
    tab.set_network(each(:ok, :offline))
    put_away(tab, 24h)
    wait(15s)
    expect tab.is_visible("rae, 10 days ago (Feb 20)") and not tab.is_visible("Good camp")
  })
}

test "a correction that can't be made is refused with the reason, and changes nothing" {
  play(() => {
    Board { rae, ann, bo, tree, closure, .. } = set_up_mistake()
    water = post_report(bo, :water(rae.send(Server.springs.list())[0].id, :flowing))
    (follow_up, withdrawn) = (say(bo, closure, :still_there, 1), post_report(bo, :fallen_tree(3)))
    _ = rae.send(Server.reports.withdraw(withdrawn))
    before = (logged(ann), logged(bo, :mine), ann.send(Server.outlook.mine()))
    mistakes: [(TestClient, Str, Mile, Mile, Str)] = [
      (ann, tree, 27, 27, "Only its writer can correct a report's mile."),
      (rae, tree, 27, 27, "Only its writer can correct a report's mile."),
      (signed_in("admin"), tree, 27, 27, "Only its writer can correct a report's mile."),
      (rae, tree, 72, 72, "Only its writer can correct a report's mile."),
      (ann, withdrawn, 3, 3, "Only its writer can correct a report's mile."),
      (bo, tree, 120.1, 120.1, "The trail ends at mile 120.0."),
      (rae, closure, 110, 120.1, "The trail ends at mile 120.0."),
      (bo, tree, 27, 28, "Give one mile."),
      (bo, water, 27, 27, "A water report or a follow-up has no mile of its own."),
      (bo, follow_up, 27, 28, "A water report or a follow-up has no mile of its own."),
      (bo, withdrawn, 27, 27, "That report has already been corrected or withdrawn."),
      (bo, withdrawn, 3, 3, "That report has already been corrected or withdrawn."),
      (bo, "mirage", 27, 27, "There's no such report."),
    ]

    for (caller, id, mile, to, reason) in mistakes {
      expect correct(caller, id, mile, to) fails e and e.message == reason
    }

    expect correct(anonymous(), tree, 27) fails e and e.kind is :signed_out
    expect post_mile(bo, tree, "27.25") == 400
    expect (logged(ann), logged(bo, :mine), ann.send(Server.outlook.mine())) == before
    expect post_mile(bo, tree, "120.0") == 200 and tree_miles(ann) == [120]
  })
}

// Sends a mile that the page couldn't, and returns the reply's status.
fn post_mile(writer: TestClient, id: Str, mile: Str) -> Int {
  body = "\{\"id\": \"{id}\", \"span\": \{\"south\": {mile}, \"north\": {mile}}}"
  writer.with_header("idempotency-key", "mile-{mile}")
    .post("/_calls/corrections/correct_mile", body)
    .status()
}

test "a correction counts as one of the day's reports, unless the mile is the same" {
  set_time_limit(2m)
  play(() => {
    Board { ann, bo, tree, .. } = set_up_mistake()
    for _ in 0..198 { _ = post_report(bo, :tip(3), remark: "Camp") }
    before = logged(bo, :mine)
    expect correct(bo, tree, 72) == tree and logged(bo, :mine) == before

    id = correct(bo, tree, 27)
    reason = "You've posted 200 reports today. You can post more tomorrow."
    expect correct(bo, id, 28) fails e and e.message == reason
    expect post_report(bo, :fallen_tree(3)) fails e and e.message == reason
    expect correct(bo, id, 27) == id and tree_miles(ann) == [27]
  })
}

test "a correction counts toward its own day, even if the report is now over a year old" {
  set_time_limit(2m)
  play(() => {
    bo = set_up_mistake().bo
    old_tree = post_report(bo, :fallen_tree(5), days_ago: 365)
    kill()
    wait(24h)
    start([])
    for _ in 0..199 { _ = post_report(bo, :tip(3), remark: "Camp") }
    id = correct(bo, old_tree, 6)
    expect logged(bo)[0].days_old == 366
    expect correct(bo, id, 7) fails e and e.message.starts_with("You've posted 200 reports today.")
  })
}

test "a report that a change of time zone has left in the future waits for its day" {
  play(() => {
    Board { rae, bo, .. } = set_up_mistake()
    id = post_report(bo, :fallen_tree(5))
    change_trail(rae, trail.Details { ..juniper_crest, time_zone: "Pacific/Honolulu" })
    expect correct(bo, id, 6) fails e
      and e.message == "That report's day hasn't come yet on the trail. You can correct it then."
    wait(1h)
    _ = correct(bo, id, 6)
    expect logged(bo)[0].seen_on == day_before_scene(0)
  })
}

test "a corrected report has the badge just if its writer is a ranger now" {
  play(() => {
    Board { rae, ann, bo, tree, closure, .. } = set_up_mistake()
    admin = signed_in("admin")
    admin.send(Server.people.set_role(id_of(admin, "rae"), :hiker))
    admin.send(Server.people.set_role(id_of(admin, "bo"), :ranger))
    _ = (correct(rae, closure, 0, to: 120), correct(bo, tree, 27))
    expect logged(ann)[..2].map(it => (it.writer, it.is_from_ranger))
      == [("bo", true), ("rae", false)]
  })
}

test "a writer's own list has one entry for a corrected report, even once it's withdrawn" {
  play(() => {
    Board { rae, bo, tree, .. } = set_up_mistake()
    tip = post_report(bo, :tip(3), remark: "Camp")
    var id = tree
    for _ in 0..15 { id = correct(bo, correct(bo, id, 27), 72) }
    expect logged(bo, :mine).map(it => (it.id, it.withdrawal)) == [(id, none), (tip, none)]
    _ = rae.send(Server.reports.withdraw(id))
    expect logged(bo, :mine).map(it => (it.id, it.withdrawal))
      == [(id, some(:by_ranger)), (tip, none)]
  })
}

// ## Follow-ups

test "a hiker can't carry off a closure that a ranger has confirmed, or the ranger's word for it" {
  play(() => {
    Board { rae, ann, bo, closure, .. } = set_up_board(is_bos_closure: true)
    raes = say(rae, closure, :still_there, 4)
    moved = correct(bo, closure, 100, to: 101)
    expect stretches(ann) == [4.2, 47.1]
    expect ann.send(Server.obstacles.uncleared())[1..].map(
      it => (it.deciding.span.south, it.deciding.writer, it.first_remark + it.deciding.remark)
    ) == [(36, "rae", ""), (100, "bo", "Bridge out")]

    _ = (say(ann, closure, :cleared, 0), say(ann, moved, :cleared, 0))
    expect [closure, moved].map(id => standing_of(ann, id)) == ["open?, by rae", "cleared, by ann"]
    _ = rae.send(Server.reports.withdraw(raes))
    expect standing_of(ann, closure) == "gone" and stretches(ann) == [4.2, 13.8, 33.3]
  })
}

test "a follow-up at the wrong mile neither hides the corrected tree nor freshens it"
    with test_tabs {
  play(() => {
    Board { rae, ann, bo, cy, tree, .. } = set_up_mistake()
    (writer, verdict) = (each(bo, cy, rae), each(reports.Verdict.all))
    _ = say(writer, tree, verdict, 0)
    said = logged(ann)[0]
    _ = correct(bo, tree, 27)
    tab = ann.open_tab("/")
    expect obstacle_notes(tab, 1) == ["Fallen tree mile 27.0 Stale"]
    expect tab.is_visible("bo, 30 days ago (Jan 30)")
    expect logged(ann)[1] == said
    expect standing_of(ann, tree)
      == if verdict is :cleared { "gone" } else { "there, by {said.writer}" }
  })
}

// ## Crashes and races

test "a crash or a failing disk neither loses the warning nor doubles it" {
  play(() => {
    Board { ann, bo, tree, .. } = set_up_mistake()
    same_call = bo.with_header("idempotency-key", "correction")
    correcting = Server.corrections.correct_mile(tree, Span.at(27))
    reply = simulate(() => same_call.post_call(correcting))
    kill()
    start([])
    expect tree_miles(ann) == [27] or reply.end is not :status(200) and tree_miles(ann) == [72]
    id = same_call.send(correcting)
    expect tree_miles(ann) == [27] and logged(bo, :mine).map(it => it.id) == [id]
  })
}

test "when two corrections race a withdrawal, only the first of them counts" {
  play(() => {
    Board { rae, ann, bo, tree, .. } = set_up_mistake()
    outcomes: [(List<Int>, List<Mile>)] = [
      ([200, 400, 200], [27]),
      ([400, 200, 200], [28]),
      ([400, 400, 200], []),
    ]
    simulate(only: [], () => {
      statuses = tasks.map_index(3, i => match i {
        0 => bo.post_call(Server.corrections.correct_mile(tree, Span.at(27))).status()
        1 => bo.post_call(Server.corrections.correct_mile(tree, Span.at(28))).status()
        else => rae.post_call(Server.reports.withdraw(tree)).status()
      })

      expect outcomes.has((statuses, tree_miles(ann)))
    })
  })
}
