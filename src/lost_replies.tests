// A report, a follow-up or a correction is sent, and its request or its reply is lost.
import tasks
import test_tabs { BrowserTab, css }
import server/scenarios { TestClient, wait }
import ../share/miles { Mile, Span }
import ./account { sign_in_by_form, signed_in }
import ./boards { Board, set_up_board }
import ./clocks { put_away, skip_ahead }
import ./corrections { correct, tree_miles }
import ./main { play }
import ./obstacles
import ./positions { northbound, set_walk }
import ./reports { day_before_scene, logged, post_report, posts_of }
import ./screens {
  Form, accept_offer, begin_report, cleared_tree, correct_tree_at, day_field, loose_ends,
  note_field, open_cleared_tree, tree_entries, waiting,
}

with scenarios

type Change = report(Form) | offer | follow_up | correction

const changes: List<Change> =
  Form.all.map(form => Change.report(form)) + [Change.offer, :follow_up, :correction]

// Gets it ready on Bo's tab, and returns the button that sends it and how `posts_of` then gives it.
fn begin_change(tab: BrowserTab, change: Change) -> (Text, Text) {
  match change {
    :report(form) => {
      begin_report(tab, form)
      ("Post the report", "{form.saved} 2027-03-01{if form is :tip { ": Good camp" } else { "" }}")
    }
    :offer => {
      begin_report(tab, :tree, tree_mile: "27.1")
      (accept_offer, "still_there 27.0 2027-03-01")
    }
    :follow_up => {
      tab.click(cleared_tree)
      ("Post the report", "cleared 27.0 2027-03-01")
    }
    :correction => {
      tab.click("Reports")
      tab.click(correct_tree_at("27.0"))
      tab.type("At mile", "28")
      ("Save", "tree 28.0 2027-01-30: Big pine")
    }
  }
}

fn new_posts_of(bo: TestClient) -> List<Text> {
  posts_of(bo).filter(it => it != "tree 27.0 2027-01-30: Big pine")
}

fn lose_signal_at(tab: BrowserTab, button: Str, does_arrive: Bool) {
  tab.set_network(if does_arrive { :lost_reply(1) } else { :lost_request(1) })
  tab.click(button)
  tab.set_network(:offline)
  wait(1m)
}

fn regain_signal(tab: BrowserTab, outage: Duration) {
  skip_ahead(outage)
  tab.set_network(:ok)
  wait(20s)
}

// ## While the signal lasts

test "any change is saved once, with no error, if one message is lost or repeated" with test_tabs {
  set_time_limit(3m)
  play(() => {
    bo = set_up_board().bo
    set_walk(bo, northbound)
    (tab, change) = (bo.open_tab("/"), each(changes))
    (button, saved) = begin_change(tab, change)
    tab.set_network(each(:lost_request(1), :lost_reply(1), :repeat(5s)))
    tab.click(button)
    wait(45s)
    expect new_posts_of(bo) == [saved] and loose_ends(tab) == []
    if change is :correction { expect tree_miles(bo) == [28] }
  })
}

test "a tree or an offer that was refused and then mended is saved once, whatever is then lost"
    with test_tabs {
  set_time_limit(2m)
  play(() => {
    bo = set_up_board().bo
    tab = bo.open_tab("/reports/new")
    (button, saved) = begin_change(tab, each(Change.report(:tree), Change.offer))
    tab.type(day_field, "2027-03-02")
    tab.click(button)
    expect tab.is_visible("That day hasn't come yet on the trail.")
    tab.type(day_field, "2027-03-01")
    tab.set_network(each(:lost_request(1), :lost_reply(1), :repeat(5s)))
    tab.click(button)
    wait(45s)
    expect new_posts_of(bo) == [saved] and tab.address() == "/reports"
  })
}

// ## When the signal goes too, for minutes

test "a follow-up that's put off while its reply is lost doesn't stay unsent" with test_tabs {
  play(() => {
    ann = set_up_board().ann
    tab = ann.open_tab("/")
    tab.click(cleared_tree)
    lose_signal_at(tab, "Post the report", does_arrive: true)
    tab.click("Keep for later")
    expect tab.is_visible(open_cleared_tree)
    tab.set_network(:ok)
    wait(1m)
    expect posts_of(ann) == ["cleared 27.0 2027-03-01"] and tab.count(css("dialog, .unsent")) == 0
  })
}

test "canceling a follow-up whose reply was lost doesn't withdraw it" with test_tabs {
  play(() => {
    ann = set_up_board().ann
    tab = ann.open_tab("/")
    tab.click(cleared_tree)
    lose_signal_at(tab, "Post the report", does_arrive: true)
    tab.click("Cancel")
    tab.set_network(:ok)
    wait(1m)
    expect waiting(tab) == [] and posts_of(ann) == ["cleared 27.0 2027-03-01"]
    expect tab.texts(css("#day-1 summary")) == ["1 cleared"]
  })
}

test "a correction shows no error if the signal goes along with its reply, and soon returns"
    with test_tabs {
  set_time_limit(2m)
  play(() => {
    Board { ann, bo, .. } = set_up_board()
    tab = bo.open_tab("/")
    _ = begin_change(tab, :correction)
    tab.set_network(:lost_reply(1))
    tab.click("Save")
    tab.set_network(:offline)
    expect tree_miles(ann) == [28]

    // After a long outage, the page says how the save that it was waiting for ended.
    saved_after_all = "The change that this page was checking on was saved after all. Dismiss"
    (outage, notices): (Duration, List<Text>) = each((10s, []), (5m, [saved_after_all]))
    wait(outage)
    tab.set_network(:ok)
    wait(45s)
    expect tree_entries(tab) == ["Fallen tree mile 28.0 Stale"]
    expect loose_ends(tab) == notices
  })
}

test "a correction's late reply doesn't close another report's form" with test_tabs {
  play(() => {
    Board { ann, bo, .. } = set_up_board()
    _ = post_report(bo, :tip(5), remark: "Camp")
    tab = bo.open_tab("/")
    _ = begin_change(tab, :correction)

    // The form can't be closed until the page has stopped trying.
    lose_signal_at(tab, "Save", does_arrive: true)
    tab.click("Cancel")
    tab.click("Correct the mile of Tip, mile 5.0")
    tab.type("At mile", "50")
    tab.set_network(:ok)
    wait(45s)
    expect tree_miles(ann) == [28] and tab.value("At mile") == "50"
  })
}

// ## When it's days until the signal is back

test "a follow-up that was saved stops waiting, after two days or ten" with test_tabs {
  set_time_limit(5m)
  play(() => {
    ann = set_up_board().ann
    tab = ann.open_tab("/")
    tab.click(cleared_tree)
    lose_signal_at(tab, "Post the report", does_arrive: true)
    tab.click("Keep for later")
    regain_signal(tab, each(48h, 240h))
    expect loose_ends(tab) == [] and posts_of(ann) == ["cleared 27.0 2027-03-01"]
  })
}

test "a new tree that was saved stops waiting, and its writer can read her notes meanwhile"
    with test_tabs {
  set_time_limit(3m)
  play(() => {
    ann = set_up_board().ann
    tab = ann.open_tab("/")
    begin_report(tab, :tree)
    lose_signal_at(tab, "Post the report", does_arrive: true)
    tab.click("Ahead")
    wait(10s)
    expect tab.texts(css("dd.longest")) == ["47.1 mi"] and tab.count(css(".unsent")) == 1
    regain_signal(tab, 48h)
    expect loose_ends(tab) == []
      and posts_of(ann) == ["tree 30.0 2027-03-01"]
      and tab.address() == "/"
  })
}

test "a correction that was saved closes its form, after 26 hours" with test_tabs {
  set_time_limit(3m)
  play(() => {
    bo = set_up_board().bo
    tab = bo.open_tab("/")
    _ = begin_change(tab, :correction)
    lose_signal_at(tab, "Save", does_arrive: true)
    put_away(tab, 26h)
    regain_signal(tab, 0s)
    expect loose_ends(tab) == [] and tree_miles(bo) == [28]
  })
}

test "a report that never arrived is still there to send, and two that are alike are still two"
    with test_tabs {
  set_time_limit(3m)
  play(() => {
    ann = set_up_board().ann
    tab = ann.open_tab("/")
    tab.click(cleared_tree)
    lose_signal_at(tab, "Post the report", does_arrive: false)
    tab.click("Keep for later")
    regain_signal(tab, 48h)
    expect posts_of(ann) == [] and not tab.screen().contains("may or may not")
    tab.click(open_cleared_tree)
    tab.click("Post the report")
    expect loose_ends(tab) == [] and posts_of(ann) == ["cleared 27.0 2027-03-01"]

    for _ in 0..2 {
      begin_report(tab, :tip)
      tab.click("Post the report")
    }

    tip = "tip 9.0 2027-03-03: Good camp"
    expect posts_of(ann) == [tip, tip, "cleared 27.0 2027-03-01"]
  })
}

test "a report that may have been saved can't be changed or sent again until that's known"
    with test_tabs {
  set_time_limit(2m)
  play(() => {
    ann = set_up_board().ann
    (tab, does_arrive) = (ann.open_tab("/"), each(true, false))
    tab.click(cleared_tree)
    lose_signal_at(tab, "Post the report", does_arrive)
    tab.click("Keep for later")
    tab.click(cleared_tree)
    expect tab.is_disabled(note_field) and tab.is_disabled("Post the report")
    regain_signal(tab, 48h)
    if not does_arrive {
      tab.type(note_field, "Sawn through")
      tab.click("Post the report")
    }

    expect logged(ann, :mine).map(it => it.remark)
      == [if does_arrive { "" } else { "Sawn through" }]
    expect loose_ends(tab) == []
  })
}

test "a saved report stops waiting even if the session has ended by then" with test_tabs {
  set_time_limit(2m)
  play(() => {
    tab = set_up_board().ann.open_tab("/")
    tab.click(cleared_tree)
    lose_signal_at(tab, "Post the report", does_arrive: true)
    tab.click("Keep for later")
    regain_signal(tab, 24h * 400)
    sign_in_by_form(tab, "ann", "a-password")
    wait(10s)
    expect loose_ends(tab) == [] and posts_of(signed_in("ann")) == ["cleared 27.0 2027-03-01"]
  })
}

test "a second report that's tried meanwhile still waits once the first is found" with test_tabs {
  set_time_limit(2m)
  play(() => {
    ann = set_up_board().ann
    tab = ann.open_tab("/")
    begin_report(tab, :tree)
    lose_signal_at(tab, "Post the report", does_arrive: true)
    begin_report(tab, :tip)
    tab.click("Post the report")
    wait(1m)
    regain_signal(tab, 48h)
    expect tree_miles(ann) == [30, 27] and posts_of(ann) == ["tree 30.0 2027-03-01"]
    expect tab.address() == "/reports/new" and tab.value(note_field) == "Good camp"
    tab.click("Post the report")
    expect loose_ends(tab) == []
    expect posts_of(ann) == ["tip 9.0 2027-03-01: Good camp", "tree 30.0 2027-03-01"]
  })
}

test "a refusal is shown at its field, and is gone once the report is mended or canceled"
    with test_tabs {
  play(() => {
    tab = set_up_board().ann.open_tab("/")
    begin_report(tab, :closure)
    tab.type("To mile", "500")
    tab.click("Post the report")
    expect tab.texts(css(".field-error")) == ["The trail ends at mile 120.0."]
    tab.type("To mile", "55")
    tab.click(each("Post the report", "Cancel", "Ahead"))
    expect not tab.screen().contains("The trail ends at")
  })
}

test "any change is saved once, with nothing left over, whatever was lost and however long ago"
    with test_tabs {
  set_time_limit(5m)
  play(() => {
    bo = set_up_board().bo
    set_walk(bo, northbound)
    tab = bo.open_tab("/")
    (change, does_arrive) = (each(changes), each(true, false))
    (button, saved) = begin_change(tab, change)
    lose_signal_at(tab, button, does_arrive)
    regain_signal(tab, each(1h, 120h))
    expect new_posts_of(bo) == (if does_arrive { [saved] } else { [] })
    if not does_arrive {
      expect tab.is_visible("That didn't get through, and wasn't saved. Please try again.")
      tab.click(button)
    }

    expect new_posts_of(bo) == [saved]
    expect loose_ends(tab).filter(it => not it.contains("was saved after all")) == []
    tab.click("Ahead")
    expect not tab.is_visible(css(".unsent"))
  })
}

// ## On the server

const already_posted = "You've already posted this report. Look in Reports."

test "a draft is saved once, in any form, at any later time, and even if its tries race" {
  play(() => {
    Board { ann, cy, tree, .. } = set_up_board()
    posting = Server.reports.post(:fallen_tree(30), day_before_scene(0), "", "draft")
    following = Server.obstacles.follow_up(tree, :cleared, day_before_scene(0), "", "draft")
    expect not ann.send(Server.reports.has_posted("draft"))
    expect tasks.map_index(3, _ => ann.post_call(posting).status()).sorted() == [200, 400, 400]

    moved = correct(ann, logged(ann, :mine)[0].id, 31)
    _ = ann.send(Server.reports.withdraw(moved))
    skip_ahead(240h)
    expect ann.send(Server.reports.has_posted("draft"))
    expect ann.send(posting) fails e and e.message == already_posted
    expect ann.send(following) fails e and e.message == already_posted

    // Nobody can see or use up someone else's.
    expect not cy.send(Server.reports.has_posted("draft"))
    _ = cy.send(following)
    expect cy.send(Server.reports.has_posted("draft"))
  })
}

test "a writer can ask whether a correction was made, even once it has been overtaken" {
  play(() => {
    Board { rae, bo, tree, .. } = set_up_board()
    miles: [Mile] = [27, 28, 29]
    questions = miles.map(mile => Server.corrections.has_corrected(tree, Span.at(mile)))
    expect questions.map(it => bo.send(it)) == [true, false, false]
    _ = correct(bo, correct(bo, tree, 28), 29)
    expect questions.map(it => bo.send(it)) == [false, true, false]
    expect rae.send(questions[1]) fails e and e.kind is :forbidden
  })
}
