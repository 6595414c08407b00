// A reply is lost, the signal goes with it, and it's days until that's back.
import tasks
import test_tabs { BrowserTab, css }
import server/scenarios { TestClient, wait }
import ../share/miles { Mile, Span }
import ./account { sign_in_by_form, signed_in }
import ./boards { Board, set_up_board }
import ./clocks { put_away, skip_ahead }
import ./corrections { correct, tree_miles }
import ./main { play }
import ./obstacles
import ./positions { northbound, set_walk }
import ./reports { day_before_scene, logged }

with scenarios

const cleared_tree = "Cleared: Fallen tree, mile 27.0"
const correct_tree = "Correct the mile of Fallen tree, mile 27.0"
const note = "Note for the next hiker"

// All that's open or waiting, and each error or notice.
fn loose_ends(tab: BrowserTab) -> List<Text> {
  tab.texts(css("dialog, .unsent, #notices > *, [role=alert], .form-error"))
}

fn days_seen(writer: TestClient) -> List<Text> { logged(writer, :mine).map(it => "{it.seen_on}") }

fn lose_signal_at(tab: BrowserTab, button: Str, does_arrive: Bool) {
  tab.set_network(if does_arrive { :lost_reply(1) } else { :lost_request(1) })
  tab.click(button)
  tab.set_network(:offline)
  wait(1m)
}

fn regain_signal(tab: BrowserTab, outage: Duration) {
  skip_ahead(outage)
  tab.set_network(:ok)
  wait(20s)
}

test "a follow-up that was saved stops waiting, after two days or ten" with test_tabs {
  set_time_limit(5m)
  play(() => {
    ann = set_up_board().ann
    tab = ann.open_tab("/")
    tab.click(cleared_tree)
    lose_signal_at(tab, "Post the report", does_arrive: true)
    tab.click("Keep for later")
    regain_signal(tab, each(48h, 240h))
    expect loose_ends(tab) == [] and days_seen(ann) == ["2027-03-01"]
  })
}

test "so does a new tree, and its writer can read her notes meanwhile" with test_tabs {
  set_time_limit(3m)
  play(() => {
    ann = set_up_board().ann
    tab = ann.open_tab("/")
    tab.click("Post a report")
    tab.click("Fallen tree")
    tab.type("At mile", "30.0")
    lose_signal_at(tab, "Post the report", does_arrive: true)
    tab.click("Ahead")
    wait(10s)
    expect tab.texts(css("dd.longest")) == ["47.1 mi"] and tab.count(css(".unsent")) == 1
    regain_signal(tab, 48h)
    expect loose_ends(tab) == [] and days_seen(ann) == ["2027-03-01"] and tab.address() == "/"
  })
}

test "a correction that was saved closes its form, after 26 hours" with test_tabs {
  set_time_limit(3m)
  play(() => {
    bo = set_up_board().bo
    tab = bo.open_tab("/reports")
    tab.click(correct_tree)
    tab.type("At mile", "28.0")
    lose_signal_at(tab, "Save", does_arrive: true)
    put_away(tab, 26h)
    regain_signal(tab, 0s)
    expect loose_ends(tab) == [] and tree_miles(bo) == [28]
  })
}

test "one that never arrived is still there to send, and two that are alike are still two"
    with test_tabs {
  set_time_limit(3m)
  play(() => {
    ann = set_up_board().ann
    tab = ann.open_tab("/")
    tab.click(cleared_tree)
    lose_signal_at(tab, "Post the report", does_arrive: false)
    tab.click("Keep for later")
    regain_signal(tab, 48h)
    expect days_seen(ann) == [] and not tab.screen().contains("may or may not")
    tab.click("Open Fallen tree: cleared, mile 27.0")
    tab.click("Post the report")
    expect loose_ends(tab) == [] and days_seen(ann) == ["2027-03-01"]

    for _ in 0..2 {
      tab.click("Post a report")
      tab.click("Tip")
      tab.type("At mile", "25")
      tab.type(note, "Good camp")
      tab.click("Post the report")
    }

    expect days_seen(ann) == ["2027-03-03", "2027-03-03", "2027-03-01"]
  })
}

test "a report that may have been saved can't be changed or sent again until that's known"
    with test_tabs {
  set_time_limit(2m)
  play(() => {
    ann = set_up_board().ann
    (tab, does_arrive) = (ann.open_tab("/"), each(true, false))
    tab.click(cleared_tree)
    lose_signal_at(tab, "Post the report", does_arrive)
    tab.click("Keep for later")
    tab.click(cleared_tree)
    expect tab.is_disabled(note) and tab.is_disabled("Post the report")
    regain_signal(tab, 48h)
    if not does_arrive {
      tab.type(note, "Sawn through")
      tab.click("Post the report")
    }

    expect logged(ann, :mine).map(it => it.remark)
      == [if does_arrive { "" } else { "Sawn through" }]
    expect loose_ends(tab) == []
  })
}

test "a saved report stops waiting even if the session has ended by then" with test_tabs {
  set_time_limit(2m)
  play(() => {
    tab = set_up_board().ann.open_tab("/")
    tab.click(cleared_tree)
    lose_signal_at(tab, "Post the report", does_arrive: true)
    tab.click("Keep for later")
    regain_signal(tab, 24h * 400)
    sign_in_by_form(tab, "ann", "a-password")
    wait(10s)
    expect loose_ends(tab) == [] and days_seen(signed_in("ann")) == ["2027-03-01"]
  })
}

test "a second report that's tried meanwhile still waits once the first is found" with test_tabs {
  set_time_limit(2m)
  play(() => {
    ann = set_up_board().ann
    tab = ann.open_tab("/")
    lose_signal_at(tab, write(tab, :tree), does_arrive: true)
    tab.click("Tip")
    tab.type("At mile", "9")
    tab.type(note, "Good camp")
    tab.click("Post the report")
    wait(1m)
    regain_signal(tab, 48h)
    expect tree_miles(ann) == [30, 27] and days_seen(ann) == ["2027-03-01"]
    expect tab.address() == "/reports/new" and tab.value(note) == "Good camp"
    tab.click("Post the report")
    expect loose_ends(tab) == [] and days_seen(ann) == ["2027-03-01", "2027-03-01"]
  })
}

test "a refusal is shown at its field, and is gone once the report is mended or canceled"
    with test_tabs {
  play(() => {
    tab = set_up_board().ann.open_tab("/")
    button = write(tab, :closure)
    tab.type("To mile", "500")
    tab.click(button)
    expect tab.texts(css(".field-error")) == ["The trail ends at mile 120.0."]
    tab.type("To mile", "55")
    tab.click(each(button, "Cancel", "Ahead"))
    expect not tab.screen().contains("The trail ends at")
  })
}

// ## Every way of sending

type Change = water | tree | closure | tip | offer | follow_up | correction

// Opens Bo's form for it, fills that in, and returns the button that sends it.
fn write(tab: BrowserTab, change: Change) -> Text {
  steps: List<(Text, Text)> = match change {
    :water => [(css(".day a", text: "Willow Seep"), ""), ("Dry", "")]
    :tree => [("Post a report", ""), ("Fallen tree", ""), ("At mile", "30")]
    :closure => [("Post a report", ""), ("Closure", ""), ("From mile", "50"), ("To mile", "55")]
    :tip => [("Post a report", ""), ("Tip", ""), ("At mile", "9"), (note, "Good camp")]
    :offer => [("Post a report", ""), ("Fallen tree", ""), ("At mile", "27.1")]
    :follow_up => [(cleared_tree, "")]
    :correction => [("Reports", ""), (correct_tree, ""), ("At mile", "28")]
  }

  for (target, text) in steps {
    if text.is_empty() { tab.click(target) } else { tab.type(target, text) }
  }

  match change {
    :offer => "Yes, post “Still there”"
    :correction => "Save"
    else => "Post the report"
  }
}

test "any change is saved once, with nothing left over, whatever was lost and however long ago"
    with test_tabs {
  set_time_limit(5m)
  play(() => {
    Board { bo, tree, .. } = set_up_board()
    set_walk(bo, northbound)
    tab = bo.open_tab("/")
    (change, does_arrive) = (each(Change.all), each(true, false))
    button = write(tab, change)
    lose_signal_at(tab, button, does_arrive)
    regain_signal(tab, each(1h, 120h))
    added = logged(bo, :mine).count(it => it.id != tree)
    expect added == (if does_arrive { 1 } else { 0 })
    if not does_arrive {
      expect tab.is_visible("That didn't get through, and wasn't saved. Please try again.")
      tab.click(button)
    }

    expect logged(bo, :mine).count(it => it.id != tree) == 1
    expect loose_ends(tab).filter(it => not it.contains("was saved after all")) == []
    tab.click("Ahead")
    expect not tab.is_visible(css(".unsent"))
  })
}

// ## On the server

const already_posted = "You've already posted this report. Look in Reports."

test "a draft is saved once, in any form, at any later time, and even if its tries race" {
  play(() => {
    Board { ann, cy, tree, .. } = set_up_board()
    posting = Server.reports.post(:fallen_tree(30), day_before_scene(0), "", "draft")
    following = Server.obstacles.follow_up(tree, :cleared, day_before_scene(0), "", "draft")
    expect not ann.send(Server.reports.has_posted("draft"))
    expect tasks.map_index(3, _ => ann.post_call(posting).status()).sorted() == [200, 400, 400]

    moved = correct(ann, logged(ann, :mine)[0].id, 31)
    _ = ann.send(Server.reports.withdraw(moved))
    skip_ahead(240h)
    expect ann.send(Server.reports.has_posted("draft"))
    expect ann.send(posting) fails e and e.message == already_posted
    expect ann.send(following) fails e and e.message == already_posted

    // Nobody can see or use up someone else's.
    expect not cy.send(Server.reports.has_posted("draft"))
    _ = cy.send(following)
    expect cy.send(Server.reports.has_posted("draft"))
  })
}

test "a writer can ask whether a correction was made, even once it has been overtaken" {
  play(() => {
    Board { rae, bo, tree, .. } = set_up_board()
    miles: [Mile] = [27, 28, 29]
    questions = miles.map(mile => Server.corrections.has_corrected(tree, Span.at(mile)))
    expect questions.map(it => bo.send(it)) == [true, false, false]
    _ = correct(bo, correct(bo, tree, 28), 29)
    expect questions.map(it => bo.send(it)) == [false, true, false]
    expect rae.send(questions[1]) fails e and e.kind is :forbidden
  })
}
