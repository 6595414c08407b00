// Posting a follow-up from its note, or in place of a new tree.
import test_server
import test_tabs { css }
import server/scenarios { becomes_true, wait }
import ../share/miles { Mile }
import ./boards { Board, set_up_board }
import ./clocks { put_away }
import ./main { play }
import ./obstacles { folded_lines, obstacle_notes, say }
import ./reports { post_report, posts_of }
import ./screens {
  accept_offer, begin_report, cleared_tree, day_field, loose_ends, note_field, open_cleared_tree,
}

with scenarios

test "a hiker follows up from a note, and a mistake is explained" with test_tabs {
  play(() => {
    ann = set_up_board().ann
    tab = ann.open_tab("/")
    tab.click("Still there: Trail closed, miles 36.0 to 40.5")
    tab.click("Cancel")
    tab.click(cleared_tree)
    expect tab.value(day_field) == "2027-03-01"
    tab.type(day_field, "2027-03-02")
    tab.type(note_field, "x".repeat(501))
    tab.click("Post the report")
    expect tab.is_visible("Keep this to 500 characters.")
    tab.type(note_field, "Sawn through")
    tab.click("Post the report")
    expect tab.is_visible("That day hasn't come yet on the trail.")
    tab.type(day_field, "2027-02-27")
    tab.click("Post the report")
    expect folded_lines(tab) == ["1 cleared"] and tab.count(css("dialog, .unsent")) == 0

    tab.click("1 cleared")
    tab.click("Still there: Fallen tree, mile 27.0")
    tab.click("Post the report")
    expect obstacle_notes(tab, 1) == ["Fallen tree mile 27.0"]
    expect posts_of(ann) == ["still_there 27.0 2027-03-01", "cleared 27.0 2027-02-27: Sawn through"]
  })
}

test "a follow-up that waits for a signal is saved once, for the day on which it was begun"
    with test_tabs {
  set_time_limit(3m)
  play(() => {
    ann = set_up_board().ann
    tab = ann.open_tab("/")
    tab.set_network(:offline)
    (unused_for, day, is_tried) = each((0h, 1, false), (0h, 1, true), (24h, 2, false))
    put_away(tab, unused_for)
    tab.click(cleared_tree)
    if is_tried { tab.click("Post the report") }
    wait(1m)
    put_away(tab, 48h - unused_for)
    tab.set_network(:ok)
    wait(1m)
    tab.click("Post the report")
    expect posts_of(ann) == ["cleared 27.0 2027-03-0{day}"] and folded_lines(tab) == ["1 cleared"]
  })
}

test "with no signal, a hiker on a phone taps each tab, and still has her notes to follow up"
    with test_tabs {
  set_time_limit(3m)
  play(() => {
    ann = set_up_board().ann
    tab = ann.open_tab("/")
    tab.resize(390, 800)
    tab.set_network(:offline)
    for (name, address) in [("Springs", "/springs"), ("Reports", "/reports"), ("Ahead", "/")] {
      wait(20s)
      expect tab.is_visible("Dismiss")
      tab.click(name)
      expect becomes_true(20s, () => tab.address() == address)
    }

    wait(20s)
    expect tab.is_visible(css("#kept")) and tab.texts(css("dd.longest")) == ["47.1 mi"]
    tab.click(cleared_tree)
    put_away(tab, 48h)
    wait(15s)
    expect tab.is_visible("bo, 32 days ago (Jan 30)") and tab.has_text(css("#last-news"), "March 1")
    tab.set_network(:ok)
    wait(1m)
    tab.click("Post the report")
    expect posts_of(ann) == ["cleared 27.0 2027-03-01"] and folded_lines(tab) == ["1 cleared"]
    expect tab.count(css("#kept, #last-news")) == 0
  })
}

test "unsent follow-ups leave the notes in reach, and outlast their own" with test_tabs {
  set_time_limit(3m)
  play(() => {
    ann = set_up_board().ann
    tab = ann.open_tab("/")
    tab.set_network(:offline)
    tab.click(cleared_tree)
    tab.type(note_field, "Sawn through")
    tab.click("Keep for later")
    put_away(tab, 24h)
    tab.click("Still there: Trail closed, miles 36.0 to 40.5")
    tab.press("escape")
    put_away(tab, 24h)
    tab.set_network(:ok)
    wait(1m)
    tab.click("I'm here, at mile 45.0")
    tab.click("Reports")
    for unsent in [open_cleared_tree, "Open Closure: still there, miles 36.0 to 40.5"] {
      tab.click(unsent)
      tab.click("Post the report")
    }

    expect posts_of(ann)
      == ["still_there 36.0-40.5 2027-03-02", "cleared 27.0 2027-03-01: Sawn through"]
    expect tab.count(css("dialog, .unsent")) == 0
  })
}

test "a waiting follow-up is refused once its tree is gone, and keeps its words" with test_tabs {
  play(() => {
    Board { ann, bo, tree, .. } = set_up_board()
    tab = ann.open_tab("/")
    tab.click(cleared_tree)
    tab.type(note_field, "Sawn through")
    tab.click("Keep for later")
    _ = bo.send(Server.reports.withdraw(tree))
    wait(10s)
    tab.click(open_cleared_tree)
    tab.click("Post the report")
    expect tab.is_visible("That tree or closure isn't on the board.")
    expect tab.value(note_field) == "Sawn through" and posts_of(ann) == []
  })
}

// ## The offer

test "a hiker who accepts the offer confirms the tree, and one who declines adds another"
    with test_tabs {
  play(() => {
    Board { ann, cy, .. } = set_up_board()
    tab = cy.open_tab("/reports/new")
    begin_report(tab, :tree, tree_mile: "27.2")
    tab.type(note_field, "Waist high")
    expect tab.has_text(css("#same-tree"), "mile 27.0") and tab.is_visible("“Big pine”")
    how = each("accepts", "declines", "ignores")
    if how == "declines" { tab.click("No, it's another") }
    expect tab.is_visible(accept_offer) == (how != "declines")
    match how {
      "accepts" => tab.click(accept_offer)
      "declines" => tab.click("Post the report")
      else => tab.press_in("At mile", "enter")
    }

    expect tab.address() == "/reports" and tab.count(css("#notices > *")) == 0
    expect posts_of(cy) == [
      "{if how == "accepts" { "still_there 27.0" } else { "tree 27.2" }} 2027-03-01: Waist high",
    ]
    expect obstacle_notes(ann.open_tab("/"), 1)
      == if how == "accepts" {
        ["Fallen tree mile 27.0"]
      } else {
        ["Fallen tree mile 27.0 Stale", "Fallen tree mile 27.2"]
      }
  })
}

test "a waiting tree that's opened from the top of the screen gets the offer" with test_tabs {
  play(() => {
    ann = set_up_board().ann
    tab = ann.open_tab("/")
    begin_report(tab, :tree, tree_mile: "27.1")
    tab.type(note_field, "Chest high")
    tab.click("Ahead")
    tab.click("Open Fallen tree, mile 27.1")
    expect tab.has_text(css("#same-tree"), "mile 27.0")
    tab.click(accept_offer)
    expect posts_of(ann) == ["still_there 27.0 2027-03-01: Chest high"] and loose_ends(tab) == []
    expect obstacle_notes(tab, 1) == ["Fallen tree mile 27.0"]
  })
}

test "the offer follows the mile, and an accepted one keeps the form's rules" with test_tabs {
  play(() => {
    cy = set_up_board().cy
    tab = cy.open_tab("/reports/new")
    begin_report(tab, :tree, tree_mile: "27.3")
    for (mile, is_offered) in [("27.3", false), ("27.1", true), ("27x", false), ("27", true)] {
      tab.type("At mile", mile)
      expect tab.is_visible(accept_offer) == is_offered
    }

    tab.type(day_field, "2027-03-02")
    tab.click(accept_offer)
    expect tab.is_visible("That day hasn't come yet on the trail.")
    tab.type(day_field, "2027-02-27")
    tab.click(accept_offer)
    expect posts_of(cy) == ["still_there 27.0 2027-02-27"]
  })
}

test "while an accepted offer is on its way, the tree can't be posted as well" with test_tabs {
  play(() => {
    cy = set_up_board().cy
    tab = cy.open_tab("/reports/new")
    begin_report(tab, :tree, tree_mile: "27.2")
    tab.set_network(:offline)
    tab.click(accept_offer)
    wait(3s)
    tab.click("Post the report")
    tab.set_network(:ok)
    wait(45s)
    expect posts_of(cy) == ["still_there 27.0 2027-03-01"]
  })
}

test "the nearest uncleared tree within 0.2 miles is offered, or the southern of two" {
  play(() => {
    Board { bo, cy, tree, .. } = set_up_board()
    others: [Mile] = [0, 27.4, 50.3, 50]
    for mile in others { _ = post_report(bo, :fallen_tree(mile)) }
    offers: [(Mile, Mile?)] = [
      (0, 0), (26.7, none), (26.8, 27), (27.2, 27), (27.3, 27.4), (36, none), (50.1, 50),
      (50.2, 50.3), (9_999.9, none),
    ]

    for (typed, offered) in offers {
      expect cy.send(Server.obstacles.tree_near(typed))?.deciding.span.south == offered
    }

    _ = say(cy, tree, :cleared, 0)
    expect cy.send(Server.obstacles.tree_near(27.1)) is none
    expect cy.send(Server.obstacles.tree_near(27.2))?.deciding.span.south == 27.4
  })
}

test "posting doesn't wait for an offer that never comes" with test_tabs {
  play(() => {
    cy = set_up_board().cy
    tab = cy.open_tab("/reports/new")
    begin_report(tab, :tree, tree_mile: "5")
    tab.set_network(
      each(:lost_request(test_server.every_time), :late_reply(1m)),
      only: "obstacles/tree_near",
    )
    tab.type("At mile", "27.2")
    began = Clock.now()
    tab.click("Post the report")
    expect posts_of(cy) == ["tree 27.2 2027-03-01"]
    expect tab.address() == "/reports" and Clock.now() - began < 2s
  })
}
