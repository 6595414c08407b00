import tasks
import test_tabs { css }
import server/scenarios { TestClient, anonymous, becomes_true, kill, start, wait }
import ./account { joined }
import ./clocks { put_away, set_devices_ahead }
import ./main { play, play_with_two_clocks }
import ./screens { Form, begin_report, day_field, go_to, note_field }
import ./springs { add_spring, unlist }
import ./trail { change_trail, juniper_crest, set_up_trail }

with scenarios

// Posts what was seen this many days before the scene began.
pub fn post_report(
  writer: TestClient,
  finding: Finding,
  days_ago: Int = 0,
  remark: Str = "",
) -> Text {
  writer.send(Server.reports.post(finding, day_before_scene(days_ago), remark))
}

pub fn day_before_scene(days: Int) -> Date {
  Date { year: 2027, month: 3, day: 1 }.plus_days(-days) else panic("too long ago")
}

pub fn logged(reader: TestClient, writers: Writers = :everyone) -> List<Posted> {
  reader.send(Server.reports.log(writers, "")).reports
}

// Each of a writer's reports, last first, as in "closure 50.0-55.0 2027-03-01: Bridge out".
pub fn posts_of(writer: TestClient) -> List<Text> {
  logged(writer, :mine).map(it => {
    kind = it.follow_up?.verdict.name else match it.finding {
      :water(_, flow) => flow.name
      :fallen_tree(_) => "tree"
      :closure(_) => "closure"
      :tip(_) => "tip"
    }

    north = if it.span.north == it.span.south { "" } else { "-{it.span.north}" }
    remark = if it.remark.is_empty() { "" } else { ": {it.remark}" }
    "{kind} {it.span.south}{north} {it.seen_on}{remark}"
  })
}

test "a report that can't be true is refused, with the reason" {
  play(() => {
    (ranger, ann) = (set_up_trail(), joined("ann"))
    gone = add_spring(ranger, "Old Well", 5)
    unlist(ranger, gone)
    mistakes: [(Finding, Int, Str)] = [
      (:fallen_tree(3), -1, "That day hasn't come yet on the trail."),
      (:fallen_tree(3), 366, "That's more than a year ago."),
      (:closure(Span.between(110, 120.1)), 0, "The trail ends at mile 120.0."),
      (:tip(3), 0, "Say what the next hiker should know."),
      (:water("mirage", :flowing), 0, "There's no such spring."),
      (:water(gone, :flowing), 0, "The rangers no longer list that spring."),
    ]

    for (finding, days_ago, reason) in mistakes {
      expect post_report(ann, finding, days_ago) fails e and e.message == reason
    }

    expect logged(ann).is_empty()
  })
}

test "a day begins at midnight on the trail, and not in UTC" {
  play(() => {
    ranger = set_up_trail()
    wait(22h)  // It's now 23:00 on the trail, and 07:00 on the next day in UTC.
    expect post_report(ranger, :fallen_tree(3), days_ago: -1) fails e and e.kind is :invalid
    wait(1h)
    _ = post_report(ranger, :fallen_tree(3), days_ago: -1)
  })
}

test "only its writer or a ranger can withdraw a report, which then only its writer sees" {
  play(() => {
    (ranger, ann, bo) = (set_up_trail(), joined("ann"), joined("bo"))
    seep = add_spring(ranger, "Willow Seep", 20)
    withdrawing = Server.reports.withdraw(post_report(ann, :water(seep, :dry)))
    expect [ranger, ann, bo].map(reader => logged(reader)[0].may_withdraw) == [true, true, false]
    expect bo.send(withdrawing) fails e
      and e.message == "Only its writer or a ranger can withdraw a report."
    expect anonymous().send(withdrawing) fails e and e.kind is :signed_out

    how = each(Withdrawal.by_writer, Withdrawal.by_ranger)
    if how is :by_writer { _ = ann.send(withdrawing) } else { _ = ranger.send(withdrawing) }
    expect logged(ann, :mine)[0].withdrawal == how
    expect logged(bo).is_empty() and logged(bo, :mine).is_empty() and logged(ranger).is_empty()
    expect bo.send(Server.reports.about_spring(seep, "")).reports.is_empty()
  })
}

test "a spring's pages have all of its standing reports, last seen first, and no others" {
  play(() => {
    (ranger, ann) = (set_up_trail(), joined("ann"))
    (seep, well) = (add_spring(ranger, "Willow Seep", 20), add_spring(ranger, "Old Well", 20))
    posted = List.filled_by(28, days_ago => post_report(ann, :water(seep, :dry), days_ago))
    _ = ann.send(Server.reports.withdraw(posted[0]))
    _ = post_report(ann, :water(well, :dry))
    _ = post_report(ann, :fallen_tree(20))

    first = ranger.send(Server.reports.about_spring(seep, ""))
    second = ranger.send(Server.reports.about_spring(seep, first.next else ""))
    expect (first.reports + second.reports).map(it => it.id) == posted[1..] and second.next is none
    expect first.reports.all(it => it.writer == "ann" and it.spring_name == "Willow Seep")
  })
}

test "a writer and a ranger can withdraw a report at the same moment" {
  play(() => {
    people = [set_up_trail(), joined("ann")]
    withdrawing = Server.reports.withdraw(post_report(people[1], :fallen_tree(3)))
    simulate(only: [], () => {
      expect tasks.map_index(2, i => people[i].post_call(withdrawing).status()) == [200, 200]
    })

    expect logged(people[0]).is_empty()
  })
}

test "a report is saved once, even if the server crashes or its disk fails" {
  play(() => {
    ranger = set_up_trail()
    same_call = ranger.with_header("idempotency-key", "first-report")
    posting = Server.reports.post(:fallen_tree(3), day_before_scene(0), "")
    _ = simulate(() => same_call.post_call(posting))
    _ = same_call.send(posting)
    kill()
    start([])
    expect logged(ranger).size == 1
  })
}

test "a hiker can post weeks of notes at once, but can't flood the board" {
  set_time_limit(2m)
  play(() => {
    (ranger, ann) = (set_up_trail(), joined("ann"))
    posted = List.filled_by(199, i => post_report(ann, :fallen_tree(3), days_ago: i / 10))
    posting = Server.reports.post(:closure(Span.between(0, 120)), day_before_scene(30), "")
    expect tasks.map_index(3, _ => ann.post_call(posting).status()).sorted() == [200, 400, 400]

    // A withdrawn report is never erased, so it doesn't make room.
    _ = ann.send(Server.reports.withdraw(posted[0]))
    expect ann.send(posting) fails e
      and e.message == "You've posted 200 reports today. You can post more tomorrow."
    _ = joined("bo").send(posting)
    for _ in 0..201 { _ = ranger.send(posting) }
    wait(23h)
    _ = ann.send(posting)
  })
}

// ## Through the page

test "a hiker posts each kind of report" with test_tabs {
  play(() => {
    _ = add_spring(set_up_trail(), "Willow Seep", 20)
    tab = joined("ann").open_tab("/reports")
    expect tab.is_visible("There are no reports here yet.")
    tab.click("Post a report")
    tab.type("Which spring?", "Willow Seep, mile 20.0")
    tab.press("tab")
    tab.click("Dry")
    tab.type(day_field, "2027-02-21")
    tab.click("Post the report")

    for (subject, mile) in [("Fallen tree", "7.5"), ("Tip", "9")] {
      tab.click("Post a report")
      tab.click(subject)
      tab.type("At mile", mile)
      tab.type(note_field, "Look out at {mile}")
      tab.click("Post the report")
    }

    tab.click("Post a report")
    tab.click("Closure")
    tab.type("From mile", "44")
    tab.type("To mile", "41.5")
    tab.type(day_field, "2027-02-28")
    tab.click("Post the report")

    expect tab.texts(css(".headline strong"))
      == ["Trail closed", "Tip", "Fallen tree", "Willow Seep was dry"]
    expect tab.texts(css(".headline span"))
      == ["miles 41.5 to 44.0", "mile 9.0", "mile 7.5", "mile 20.0", "Stale"]
    expect tab.texts(css(".remark")) == ["Look out at 9", "Look out at 7.5"]
    expect tab.texts(css(".byline span")) == [
      "ann, yesterday (Feb 28)",
      "ann, today (Mar 1)",
      "ann, today (Mar 1)",
      "ann, 8 days ago (Feb 21)",
    ]
  })
}

test "a mistake is explained, and the report is posted once that's mended" with test_tabs {
  play(() => {
    ranger = set_up_trail()
    tab = ranger.open_tab("/reports/new")
    tab.click("Fallen tree")
    tab.type("At mile", "7.5")
    tab.type(day_field, "2027-03-02")
    tab.click("Post the report")
    expect tab.is_visible("That day hasn't come yet on the trail.")
      and tab.value("At mile") == "7.5"

    tab.type(day_field, "2027-03-01")
    tab.click("Post the report")
    expect logged(ranger).size == 1 and tab.address() == "/reports"
  })
}

test "when a ranger withdraws a report, it leaves open screens and its writer is told"
    with test_tabs {
  play(() => {
    (ranger, ann) = (set_up_trail(), joined("ann"))
    _ = post_report(ann, :fallen_tree(3))
    (office, bo) = (ranger.open_tab("/reports"), joined("bo").open_tab("/reports"))
    expect bo.is_visible("Fallen tree") and not bo.is_visible("Withdraw")
    office.click("Withdraw Fallen tree, mile 3.0")
    office.click("Withdraw it")
    expect becomes_true(5s, () => not bo.is_visible("Fallen tree"))

    writer = ann.open_tab("/reports")
    writer.click("Mine")
    expect writer.is_visible("A ranger withdrew this") and not writer.is_visible("Withdraw")
  })
}

test "the log's second page starts where the first one ends" with test_tabs {
  play(() => {
    ranger = set_up_trail()
    for number in 1..=27 { _ = post_report(ranger, :tip(3), remark: "{number}") }
    tab = ranger.open_tab(each("/reports", "/reports?writers=mine"))
    expect tab.texts(css(".remark")) == List.filled_by(25, i => "{27 - i}")
    tab.click("Older reports")
    expect tab.texts(css(".remark")) == ["2", "1"]
  })
}

test "a report of any kind is marked stale just when it's older than the limit" with test_tabs {
  play(() => {
    ranger = set_up_trail()
    seep = add_spring(ranger, "Willow Seep", 20)
    age = each(-1, 0, 7, 8)
    findings: [Finding] = [:water(seep, :dry), :fallen_tree(3), :closure(Span.at(3)), :tip(3)]
    for finding in findings {
      _ = post_report(ranger, finding, age + 1, remark: "Look out")
    }

    // This takes the trail's date back by a day.
    change_trail(ranger, trail.Details { ..juniper_crest, time_zone: "Pacific/Honolulu" })
    badges = ranger.open_tab("/reports").texts(css(".headline .badge"))
    expect badges.count(it => it == "Stale") == (if age > 7 { 4 } else { 0 })
  })
}

test "a half-written report is still there after a look at another kind" with test_tabs {
  play(() => {
    tab = set_up_trail().open_tab("/reports/new")
    tab.click("Fallen tree")
    tab.type("At mile", "7.5")
    tab.type(note_field, "Chest high")
    tab.click("Tip")
    tab.click("Fallen tree")
    expect (tab.value("At mile"), tab.value(note_field)) == ("7.5", "Chest high")
  })
}

const kinds = [Form.water, Form.tree, Form.closure, Form.tip]

test "no kind of report loses anything while another is being written" with test_tabs {
  set_time_limit(2m)
  play(() => {
    ranger = set_up_trail()
    _ = add_spring(ranger, "Willow Seep", 24.2)
    (tab, kind) = (ranger.open_tab("/reports/new"), each(kinds))
    begin_report(tab, kind)
    tab.type(note_field, "About the {kind.name}")
    tab.type(day_field, "2027-02-21")
    written = tab.screen()
    for other in kinds.filter(it => it != kind) {
      begin_report(tab, other)
      tab.type(note_field, "About the {other.name}")
    }

    go_to(tab, kind)
    expect tab.screen() == written
  })
}

test "a report that waits days for a signal doesn't outrank one that was seen since"
    with test_tabs {
  set_time_limit(3m)
  play(() => {
    ranger = set_up_trail()
    seep = add_spring(ranger, "Willow Seep", 24.2)
    tab = joined("ann").open_tab("/springs/{seep}")
    tab.set_network(:offline)
    tab.click("Flowing")
    tab.click("Post the report")
    wait(1m)
    put_away(tab, 72h)
    _ = post_report(ranger, :water(seep, :dry), days_ago: -2)

    tab.set_network(:ok)
    wait(1m)
    tab.click("Post the report")
    expect tab.texts(css(".byline span"))
      == ["Admin, yesterday (Mar 3)", "Ranger", "ann, 3 days ago (Mar 1)"]
    expect tab.texts(css(".judgment")) == ["Dry Last seen dry yesterday."]
    expect tab.value(day_field) == "2027-03-04"
  })
}

test "each kind of report is for the trail's day on which it was begun" with test_tabs {
  set_time_limit(3m)
  play(() => {
    ranger = set_up_trail()
    _ = add_spring(ranger, "Willow Seep", 24.2)
    tab = ranger.open_tab("/reports/new")
    tab.set_network(:offline)

    // After 46 hours, the page hasn't heard that it's March 2, and in UTC it's March 3.
    (unused_for, day) = each((0h, 1), (46h, 2))
    put_away(tab, unused_for)
    begin_report(tab, each(kinds))
    put_away(tab, 48h)
    tab.set_network(:ok)
    wait(1m)
    tab.type(note_field, "On second thoughts")
    tab.click("Post the report")
    expect logged(ranger).map(it => it.seen_on) == [Date { year: 2027, month: 3, day }]
  })
}

test "with a signal, a fast clock doesn't change the day on any report's form" with test_tabs {
  set_time_limit(2m)
  play_with_two_clocks(() => {
    ranger = set_up_trail()
    seep = add_spring(ranger, "Willow Seep", 24.2)
    set_devices_ahead(1)
    form = each(Form.all)
    tab = ranger.open_tab(if form is :spring { "/springs/{seep}" } else { "/reports/new" })
    begin_report(tab, form)
    tab.type(note_field, "Look out")
    wait(15s)
    expect tab.value(day_field) == "2027-03-01"
    tab.click("Post the report")
    expect logged(ranger).map(it => it.seen_on) == [day_before_scene(0)]
  })
}

test "typing that the page brings back isn't given a later day" with test_tabs {
  set_time_limit(2m)
  play(() => {
    ranger = set_up_trail()
    seep = add_spring(ranger, "Willow Seep", 24.2)
    tab = ranger.open_tab(if each(true, false) { "/springs/{seep}" } else { "/reports/new" })
    tab.type(note_field, "A trickle")
    (by_link, away_for) = (each(true, false), each(1h, 1_410m))
    if by_link { tab.click("Ahead") }
    put_away(tab, away_for)
    if by_link { tab.back() } else { tab.reload() }

    // After midnight, the page may quote it instead.
    if away_for == 1h or not tab.screen().contains("You had typed: “A trickle”") {
      expect tab.value(note_field) == "A trickle"
      expect tab.value(day_field) == "2027-03-01"
    }
  })
}

test "a day that the hiker has typed is kept, even if it's the first thing that they type"
    with test_tabs {
  set_time_limit(3m)
  play(() => {
    ranger = set_up_trail()
    tab = ranger.open_tab("/reports/new")
    tab.set_network(:offline)
    put_away(tab, 48h)
    day = Date { year: 2027, month: 3, day: each(2, 3) }
    tab.click("Tip")
    tab.type(day_field, "{day}")
    wait(1s)
    begin_report(tab, :tip)
    put_away(tab, 48h)
    tab.set_network(:ok)
    wait(1m)
    tab.click("Post the report")
    expect logged(ranger).map(it => it.seen_on) == [day]
  })
}
