// Posting a follow-up from its note.
import test_tabs { BrowserTab, css }
import server/scenarios { TestClient, wait }
import ./main { play }
import ./obstacles { Board, folded_lines, obstacle_notes, say, set_up_obstacles }
import ./reports { logged, put_away }

with scenarios

const cleared_tree = "Cleared: Fallen tree, mile 27.0"
const unsent_tree = "Open Fallen tree: cleared, mile 27.0"

fn posts_of(writer: TestClient) -> List<Text> {
  logged(writer, :mine)
    .map(it => "{it.follow_up?.verdict.name else "first"} {it.seen_on} {it.remark}")
}

test "a hiker follows up from a note, and a mistake is explained" with test_tabs {
  play(() => {
    ann = set_up_obstacles().ann
    tab = ann.open_tab("/")
    tab.click("Still there: Trail closed, miles 36.0 to 40.5")
    tab.click("Cancel")
    tab.click(cleared_tree)
    expect tab.value("Day that you saw it") == "2027-03-01"
    tab.type("Day that you saw it", "2027-03-02")
    tab.type("Note for the next hiker", "x".repeat(501))
    tab.click("Post the report")
    expect tab.is_visible("Keep this to 500 characters.")
    tab.type("Note for the next hiker", "Sawn through")
    tab.click("Post the report")
    expect tab.is_visible("That day hasn't come yet on the trail.")
    tab.type("Day that you saw it", "2027-02-27")
    tab.click("Post the report")
    expect folded_lines(tab) == ["1 cleared"] and tab.count(css("dialog, .unsent")) == 0

    tab.click("1 cleared")
    tab.click("Still there: Fallen tree, mile 27.0")
    tab.click("Post the report")
    expect obstacle_notes(tab, 1) == ["Fallen tree mile 27.0"]
    expect posts_of(ann) == ["still_there 2027-03-01 ", "cleared 2027-02-27 Sawn through"]
  })
}

test "a follow-up that waits for a signal is saved once, for the day on which it was begun"
    with test_tabs {
  set_time_limit(3m)
  play(() => {
    ann = set_up_obstacles().ann
    tab = ann.open_tab("/")
    tab.set_network(:offline)
    (unused_for, day, is_tried) = each((0h, 1, false), (0h, 1, true), (24h, 2, false))
    put_away(tab, unused_for)
    tab.click(cleared_tree)
    if is_tried { tab.click("Post the report") }
    wait(1m)
    put_away(tab, 48h - unused_for)
    tab.set_network(:ok)
    wait(1m)
    tab.click("Post the report")
    expect posts_of(ann) == ["cleared 2027-03-0{day} "] and folded_lines(tab) == ["1 cleared"]
  })
}

test "unsent follow-ups leave the notes in reach, and outlast their own" with test_tabs {
  set_time_limit(3m)
  play(() => {
    ann = set_up_obstacles().ann
    tab = ann.open_tab("/")
    tab.set_network(:offline)
    tab.click(cleared_tree)
    tab.type("Note for the next hiker", "Sawn through")
    tab.click("Keep for later")
    put_away(tab, 24h)
    tab.click("Still there: Trail closed, miles 36.0 to 40.5")
    tab.press("escape")
    put_away(tab, 24h)
    tab.set_network(:ok)
    wait(1m)
    tab.click("I'm here, at mile 45.0")
    tab.click("Reports")
    for unsent in [unsent_tree, "Open Closure: still there, miles 36.0 to 40.5"] {
      tab.click(unsent)
      tab.click("Post the report")
    }

    expect posts_of(ann) == ["still_there 2027-03-02 ", "cleared 2027-03-01 Sawn through"]
    expect tab.count(css("dialog, .unsent")) == 0
  })
}

test "a follow-up is posted once, whatever the network does" with test_tabs {
  play(() => {
    ann = set_up_obstacles().ann
    tab = ann.open_tab("/")
    tab.click(cleared_tree)
    tab.set_network(each(:lost_request(1), :lost_reply(1), :repeat(5s)))
    tab.click("Post the report")
    wait(45s)
    expect posts_of(ann).size == 1 and tab.count(css("dialog, .unsent")) == 0
  })
}

test "one that's put off while its reply is lost doesn't stay unsent" with test_tabs {
  play(() => {
    ann = set_up_obstacles().ann
    tab = ann.open_tab("/")
    tab.click(cleared_tree)
    tab.set_network(:lost_reply(1))
    tab.click("Post the report")
    tab.set_network(:offline)
    wait(1m)
    tab.click("Keep for later")
    expect tab.is_visible(unsent_tree)
    tab.set_network(:ok)
    wait(1m)
    expect posts_of(ann).size == 1 and tab.count(css("dialog, .unsent")) == 0
  })
}
