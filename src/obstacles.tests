import tasks
import test_tabs { BrowserTab, css }
import server/scenarios { TestClient, anonymous, wait }
import ../share/miles { Mile, Span }
import ../share/walks { Walk }
import ./account { joined }
import ./boards { Board, set_up_board }
import ./clocks { put_away }
import ./main { play }
import ./people { id_of }
import ./positions { northbound, set_walk }
import ./reports { day_before_scene, logged, post_report }
import ./springs
import ./trail { change_trail, juniper_crest, set_up_trail }
import ./outlook

with scenarios

// Posts a follow-up that was seen this many days before March 1.
pub fn say(writer: TestClient, id: Str, verdict: Verdict, days_ago: Int, remark: Str = "") -> Text {
  writer.send(Server.obstacles.follow_up(id, verdict, day_before_scene(days_ago), remark))
}

pub fn standing_of(reader: TestClient, id: Str) -> Text {
  found = reader.send(Server.obstacles.one(id)) else return "gone"
  state = if found.is_cleared {
    "cleared"
  } else if found.is_reported_open {
    "open?"
  } else {
    "there"
  }

  "{state}, by {found.deciding.writer}"
}

test "on one day a ranger's report decides, then a Still there, and then the last to be posted" {
  play(() => {
    Board { rae, ann, bo, cy, tree, .. } = set_up_board()
    steps: [(TestClient, Verdict, Int, Str)] = [
      (cy, :cleared, 31, "there, by bo"),
      (cy, :cleared, 2, "cleared, by cy"),
      (ann, :still_there, 2, "there, by ann"),
      (cy, :cleared, 2, "there, by ann"),
      (bo, :still_there, 2, "there, by bo"),
      (rae, :cleared, 2, "cleared, by rae"),
      (bo, :still_there, 2, "cleared, by rae"),
      (rae, :still_there, 2, "there, by rae"),
      (cy, :cleared, 1, "cleared, by cy"),  // Only a closure waits for a ranger.
    ]

    for (writer, verdict, days_ago, expected) in steps {
      _ = say(writer, tree, verdict, days_ago)
      expect standing_of(ann, tree) == expected
    }
  })
}

test "no hiker's Cleared decides a ranger's closure, even after a ranger's has" {
  play(() => {
    Board { rae, ann, bo, cy, closure, .. } = set_up_board()
    steps: [(TestClient, Verdict, Int, Str)] = [
      (cy, :cleared, 9, "there, by rae"),
      (cy, :cleared, 8, "open?, by rae"),
      (bo, :still_there, 8, "there, by bo"),
      (rae, :cleared, 7, "cleared, by rae"),
      (cy, :cleared, 6, "cleared, by rae"),
      (bo, :still_there, 5, "there, by bo"),
      (cy, :cleared, 4, "open?, by bo"),
    ]

    for (writer, verdict, days_ago, expected) in steps {
      _ = say(writer, closure, verdict, days_ago)
      expect standing_of(ann, closure) == expected
    }

    _ = rae.send(Server.reports.withdraw(closure))
    expect standing_of(ann, closure) == "cleared, by cy"
  })
}

test "a follow-up that breaks a rule for reports is refused, and changes nothing" {
  set_time_limit(2m)
  play(() => {
    Board { rae, ann, bo, cy, tree, .. } = set_up_board()
    for _ in 0..199 { _ = say(bo, tree, :still_there, 20) }
    water = post_report(cy, :water(rae.send(Server.springs.list())[0].id, :dry))
    (tip, cys) = (post_report(cy, :tip(3), remark: "Camp"), say(cy, tree, :cleared, 1))
    before = (logged(ann), ann.send(Server.outlook.mine()))
    mistakes: [(TestClient, Str, Int, Str)] = [
      (cy, tree, -1, "That day hasn't come yet on the trail."),
      (cy, tree, 366, "That's more than a year ago."),
      (cy, water, 0, "That tree or closure isn't on the board."),
      (cy, tip, 0, "That tree or closure isn't on the board."),
      (cy, cys, 0, "That tree or closure isn't on the board."),
      (bo, tree, 0, "You've posted 200 reports today. You can post more tomorrow."),
    ]

    for (writer, id, days_ago, reason) in mistakes {
      expect say(writer, id, :still_there, days_ago) fails e and e.message == reason
    }

    expect say(anonymous(), tree, :still_there, 0) fails e and e.kind is :signed_out
    expect ann.send(Server.reports.withdraw(cys)) fails e and e.kind is :forbidden
    expect (logged(ann), ann.send(Server.outlook.mine())) == before
  })
}

test "a follow-up keeps the trail from being shortened past it, even once its tree is gone" {
  play(() => {
    Board { rae, bo, cy, .. } = set_up_board()
    (far, shorter) =
      (post_report(bo, :fallen_tree(100), 5), trail.Details { ..juniper_crest, length: 90 })
    for id in [far, say(cy, far, :cleared, 1)] {
      expect change_trail(rae, shorter) fails e
        and e.message == "The board has notes as far as mile 100.0."
      _ = rae.send(Server.reports.withdraw(id))
    }

    change_trail(rae, shorter)
  })
}

test "a follow-up that races the withdrawal of its tree either keeps the tree or is refused" {
  play(() => {
    Board { rae, ann, bo, cy, tree, .. } = set_up_board()
    confirming = Server.obstacles.follow_up(tree, :still_there, day_before_scene(0), "")
    simulate(only: [], () => {
      statuses = tasks.map_index(3, i => match i {
        0 => bo.post_call(Server.reports.withdraw(tree)).status()
        1 => cy.post_call(confirming).status()
        else => rae.post_call(confirming).status()
      })

      expect [([200, 200, 200], "there, by rae"), ([200, 404, 404], "gone")].any(
        ((expected, standing)) => statuses == expected and standing_of(ann, tree) == standing
      )
    })
  })
}

test "Reports lists each follow-up, and a ranger can find its writer" with test_tabs {
  play(() => {
    Board { rae, bo, cy, tree, closure, .. } = set_up_board()
    _ = (say(bo, tree, :still_there, 8), say(cy, closure, :cleared, 1, "Walked through"))
    tab = rae.open_tab("/reports")
    expect tab.texts(css(".headline"))[..2]
      == ["Closure: cleared miles 36.0 to 40.5", "Fallen tree: still there mile 27.0 Stale"]
    tab.click("Show email for Closure: cleared, miles 36.0 to 40.5")
    expect tab.is_visible("Walked through") and tab.is_visible("cy@example.com")
  })
}

// ## Stretches

pub fn stretches(hiker: TestClient) -> List<Mile> {
  hiker.send(Server.outlook.mine())?.strip.carries.map(it => it.length) else []
}

test "a closure's springs count again once a ranger clears it, on every screen" with test_tabs {
  play(() => {
    Board { rae, ann, bo, cy, closure, .. } = set_up_board()
    _ = say(cy, closure, :cleared, 1)
    expect stretches(ann) == [4.2, 47.1]

    raes = say(rae, closure, :cleared, 0)
    expect stretches(ann) == [4.2, 13.8, 33.3]
    tab = ann.open_tab("/")
    expect tab.count(css(".ground .closed, .ground .is-shut")) == 0
    expect not tab.is_visible("In a closure")
    tab.click("Springs")
    expect tab.texts(css(".arches b")) == ["24.2 mi", "13.8 mi", "33.3 mi", "48.7 mi"]
    expect tab.count(css(".ground .closed")) == 0 and not tab.is_visible("In a closure")
    tab.click("Cold Creek")
    expect tab.texts(css(".judgment")) == ["Flowing Last seen flowing today."]
    set_walk(bo, Walk { ..northbound, mile: 71.3, direction: :southbound })
    expect stretches(bo)[0] == 33.3

    _ = rae.send(Server.reports.withdraw(raes))
    expect stretches(ann) == [4.2, 47.1]
  })
}

test "a spring stays closed until each closure over it is cleared" {
  play(() => {
    Board { rae, ann, bo, cy, closure, .. } = set_up_board()
    bos = post_report(bo, :closure(Span.between(38, 39)), days_ago: 9)
    _ = say(rae, closure, :cleared, 1)
    expect stretches(ann) == [4.2, 47.1]
    _ = say(cy, bos, :cleared, 0)
    expect stretches(ann) == [4.2, 13.8, 33.3]

    cy_id = id_of(rae, "cy")
    expect rae.send(Server.reports.count_standing(cy_id)) == 1
    expect rae.send(Server.reports.withdraw_all(cy_id)) == 1
    expect stretches(ann) == [4.2, 47.1] and standing_of(ann, closure) == "cleared, by rae"
  })
}

// ## Notes

// The headlines of a day's trees and closures, apart from any that are folded away.
pub fn obstacle_notes(tab: BrowserTab, day: Int) -> List<Text> {
  tab.texts(css("#day-{day} > ol > li > .note:not(:has(.spring-status)) .headline"))
}

pub fn folded_lines(tab: BrowserTab) -> List<Text> { tab.texts(css(".day summary")) }

test "a tree is one note, with its deciding report, until it's cleared" with test_tabs {
  play(() => {
    Board { rae, ann, cy, tree, .. } = set_up_board()
    _ = say(cy, tree, :still_there, 1, "Easy to step over")
    _ = say(joined("di"), tree, :cleared, 1)
    tab = ann.open_tab("/")
    expect obstacle_notes(tab, 1) == ["Fallen tree mile 27.0"] and folded_lines(tab) == []
    expect tab.texts(css("#day-1 .distance")) == ["in 4.2 mi", "in 7.0 mi"]
    expect tab.texts(css("#day-1 .remark")) == ["First report: Big pine", "Easy to step over"]
    expect tab.is_visible("cy, yesterday (Feb 28)")

    _ = say(rae, tree, :cleared, 1)
    tab.reload()
    expect obstacle_notes(tab, 1) == [] and tab.texts(css("#day-1 summary")) == ["1 cleared"]
    expect not tab.is_visible("Big pine")
  })
}

test "the folded line opens to show what's cleared, in walking order" with test_tabs {
  play(() => {
    Board { rae, ann, cy, tree, closure, .. } = set_up_board()
    for id in [closure, tree, post_report(cy, :fallen_tree(37), 3)] {
      _ = say(rae, id, :cleared, 1)
    }

    set_walk(ann, Walk { mile: 45, direction: :southbound, pace: 20, days: 1 })
    tab = ann.open_tab("/")
    tab.click("3 cleared")
    expect tab.texts(css("details .distance")) == ["in 4.5 mi", "in 8.0 mi", "in 18.0 mi"]
    expect tab.texts(css("details strong"))
      == ["Closure: cleared", "Fallen tree: cleared", "Fallen tree: cleared"]
  })
}

test "a cleared tree leaves the folded line when that report is stale, with a signal or without"
    with test_tabs {
  set_time_limit(3m)
  play(() => {
    Board { ann, bo, cy, tree, .. } = set_up_board()
    _ = (say(cy, tree, :cleared, 7), say(bo, tree, :still_there, 8))
    tab = ann.open_tab("/")
    expect obstacle_notes(tab, 1) == [] and folded_lines(tab) == ["1 cleared"]
    tab.set_network(each(:ok, :offline))
    put_away(tab, 24h)
    wait(15s)
    expect obstacle_notes(tab, 1) == [] and folded_lines(tab) == []
    expect obstacle_notes(tab, 2) == ["Trail closed miles 36.0 to 40.5 Stale"]
  })
}

test "a ranger's closure that a hiker found open is still hers, and says so" with test_tabs {
  play(() => {
    Board { ann, cy, closure, .. } = set_up_board()
    _ = say(cy, closure, :cleared, 1)
    tab = ann.open_tab("/")
    expect obstacle_notes(tab, 2) == ["Trail closed miles 36.0 to 40.5 Stale"]
    expect tab.is_visible("rae, 9 days ago (Feb 20)") and folded_lines(tab) == []
    expect tab.is_visible("Reported open, not confirmed by a ranger")
  })
}

test "a closure outlasts its first report, without its words, while a Still there stands"
    with test_tabs {
  play(() => {
    Board { rae, ann, bo, cy, closure, .. } = set_up_board(is_bos_closure: true)
    cys = say(cy, closure, :cleared, 1)
    expect stretches(ann) == [4.2, 13.8, 33.3]
    raes = say(rae, closure, :still_there, 4)
    expect stretches(ann) == [4.2, 47.1]

    _ = bo.send(Server.reports.withdraw(closure))
    tab = ann.open_tab("/")
    expect stretches(ann) == [4.2, 47.1] and tab.is_visible("rae, 4 days ago (Feb 25)")
    expect tab.count(css(".ground .closed")) == 1
    for address in ["/springs", "/reports"] { tab.visit(address) }
    expect tab.received_text().contains("Big pine")
      and not tab.received_text().contains("Bridge out")

    _ = rae.send(Server.reports.withdraw(raes))
    tab.visit("/")
    expect stretches(ann) == [4.2, 13.8, 33.3]
    expect obstacle_notes(tab, 2) == [] and folded_lines(tab) == []
    expect say(cy, closure, each(Verdict.all), 0) fails e and e.kind is :not_found
    expect logged(ann)[0].id == cys
  })
}

// ## Histories

test "a note and each entry in Reports lead to the history, last seen first" with test_tabs {
  play(() => {
    Board { rae, ann, cy, tree, .. } = set_up_board()
    _ = say(cy, tree, :still_there, 1)
    _ = (say(joined("di"), tree, :cleared, 1), say(rae, tree, :cleared, 1))
    _ = ann.send(Server.reports.withdraw(say(ann, tree, :still_there, 0)))
    tab = ann.open_tab("/")
    tab.click("1 cleared")
    tab.click("Fallen tree: cleared")
    expect tab.texts(css(".standing .headline")) == ["Fallen tree: cleared mile 27.0"]
    expect tab.texts(css(".reports .byline > :first-child")) == [
      "rae, yesterday (Feb 28)",
      "di, yesterday (Feb 28)",
      "cy, yesterday (Feb 28)",
      "bo, 30 days ago (Jan 30)",
    ]

    for entry in ["Fallen tree", "Fallen tree: still there"] {
      tab.click("Reports")
      tab.click(entry)
      expect tab.address() == "/obstacles/{tree}"
    }
  })
}

test "a history's pages have all of its reports, and no others" {
  play(() => {
    Board { ann, cy, tree, .. } = set_up_board()
    posted = List.filled_by(27, days_ago => say(cy, tree, :cleared, days_ago))
    _ = post_report(cy, :fallen_tree(27))
    first = ann.send(Server.reports.about_obstacle(tree, ""))
    second = ann.send(Server.reports.about_obstacle(tree, first.next else ""))
    expect (first.reports + second.reports).map(it => it.id) == posted + [tree]
  })
}

test "a tree that was cleared long ago is brought back from its history" with test_tabs {
  play(() => {
    Board { ann, cy, tree, .. } = set_up_board()
    _ = say(cy, tree, :cleared, 8)
    tab = joined("di").open_tab("/obstacles/{tree}")
    expect tab.texts(css(".standing .headline")) == ["Fallen tree: cleared mile 27.0 Stale"]
    tab.click("Still there: Fallen tree, mile 27.0")
    tab.click("Post the report")
    expect obstacle_notes(ann.open_tab("/"), 1) == ["Fallen tree mile 27.0"]
  })
}

test "the history of a tree that's gone has what still stands, and takes no follow-up"
    with test_tabs {
  play(() => {
    Board { ann, bo, cy, tree, .. } = set_up_board()
    _ = say(cy, tree, :cleared, 1)
    _ = bo.send(Server.reports.withdraw(tree))
    tab = ann.open_tab("/reports")
    tab.click("Fallen tree: cleared")
    expect tab.texts(css(".headline")) == ["Fallen tree: cleared mile 27.0"]
    expect tab.has_text(css("main"), "This is off the board") and tab.count(css("main button")) == 0
    expect not tab.received_text().contains("Big pine")
  })
}

// ## The list

fn listed_miles(tab: BrowserTab) -> List<Text> { tab.texts(css("tbody tr > :nth-child(2)")) }

test "the uncleared trees and closures are listed by mile, and can be narrowed to those reported open"
    with test_tabs {
  play(() => {
    Board { rae, ann, bo, cy, tree, closure } = set_up_board()
    _ = say(
      cy,
      post_report(bo, :fallen_tree(120), 20, remark: "Fir"),
      :still_there,
      7,
      "Crawl under",
    )
    _ = (post_report(rae, :closure(Span.between(0, 2))), post_report(bo, :tip(5), remark: "Camp"))
    _ = say(cy, tree, :cleared, 7)
    tab = ann.open_tab("/reports")
    tab.click("Trees and closures")
    expect listed_miles(tab) == ["0.0 to 2.0", "36.0 to 40.5", "120.0"]
    expect tab.texts(css("tbody tr > :nth-child(4)")) == ["today", "9 days ago Stale", "7 days ago"]
    expect tab.is_visible("Fir · Crawl under")
    tab.click("Only closures that are reported open")
    expect tab.is_visible("No closure is reported open.")

    _ = say(cy, closure, :cleared, 1)
    tab.reload()
    expect listed_miles(tab) == ["36.0 to 40.5"]
    expect tab.is_visible("Reported open, not confirmed by a ranger")
    tab.set_network(:offline)
    tab.click("Only closures that are reported open")
    expect listed_miles(tab).size == 3
    tab.set_network(:ok)
    tab.click(css("tbody tr:last-child a"))
    expect tab.texts(css(".reports .remark")) == ["Crawl under", "Fir"]
  })
}

test "the list of trees and closures says so when there's nothing to clear" with test_tabs {
  play(() => {
    tab = set_up_trail().open_tab("/obstacles")
    expect tab.is_visible("There are no fallen trees or closures to clear.")
  })
}
