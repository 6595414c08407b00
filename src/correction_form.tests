// Correcting a mile through the page.
import test_tabs { BrowserTab, css }
import server/scenarios { TestClient, becomes_true, wait }
import ./boards { Board, set_up_mistake }
import ./corrections { correct, tree_miles }
import ./main { play }
import ./obstacles { obstacle_notes, say, stretches }
import ./reports { logged, post_report }
import ./screens { correct_tree_at, loose_ends, tree_entries }
import ./springs

with scenarios

fn open_form(writer: TestClient) -> BrowserTab {
  tab = writer.open_tab("/reports")
  tab.click(correct_tree_at("72.0"))
  tab
}

test "on a phone, a writer corrects a tree's mile, and every screen has it at the new one"
    with test_tabs {
  play(() => {
    Board { ann, bo, .. } = set_up_mistake()
    (tab, anns) = (bo.open_tab(each("/reports", "/reports?writers=mine")), ann.open_tab("/"))
    tab.resize(390, 800)
    tab.click(correct_tree_at("72.0"))
    expect tab.value("At mile") == "72.0"
    expect not tab.overflows_horizontally(css("html, dialog, .byline"))
    tab.type("At mile", "27.0")
    tab.click("Save")
    expect tab.is_visible("Your report is at mile 27.0.") and tab.count(css("dialog")) == 0
    expect tree_entries(tab) == ["Fallen tree mile 27.0 Stale"]

    expect becomes_true(5s, () => obstacle_notes(anns, 1) == ["Fallen tree mile 27.0 Stale"])
    expect anns.texts(css("#day-1 .distance")) == ["in 4.2 mi", "in 7.0 mi"]
    expect anns.is_visible("Big pine") and anns.is_visible("bo, 30 days ago (Jan 30)")
    anns.click("Reports")
    expect tree_entries(anns) == ["Fallen tree mile 27.0 Stale"]
    anns.click("Trees and closures")
    expect anns.texts(css("tbody tr > :nth-child(2)")) == ["27.0", "36.0 to 40.5"]
  })
}

test "a closure's form has both ends, which can be given in either order" with test_tabs {
  play(() => {
    Board { rae, ann, .. } = set_up_mistake()
    tab = rae.open_tab("/reports")
    tab.resize(390, 800)
    tab.click("Correct the mile of Trail closed, miles 36.0 to 40.5")
    expect (tab.value("From mile"), tab.value("To mile")) == ("36.0", "40.5")
    expect not tab.overflows_horizontally(css("html, dialog, .byline"))
    tab.type("From mile", "120.1")
    tab.type("To mile", "41")
    tab.click("Save")
    expect tab.is_visible("The trail ends at mile 120.0.")
    tab.type("From mile", "45.5")
    tab.click("Save")
    expect stretches(ann) == [4.2, 13.8, 33.3]
    tab.click("Correct the mile of Trail closed, miles 41.0 to 45.5")
    expect (tab.value("From mile"), tab.value("To mile")) == ("41.0", "45.5")
  })
}

test "a correction is only offered in Reports, on a writer's own standing tree, closure or tip"
    with test_tabs {
  play(() => {
    Board { rae, ann, bo, tree, closure, .. } = set_up_mistake()
    _ = post_report(bo, :water(rae.send(Server.springs.list())[0].id, :flowing))
    _ = (say(bo, closure, :still_there, 1), post_report(bo, :tip(25), remark: "Camp"))
    _ = bo.send(Server.reports.withdraw(post_report(bo, :fallen_tree(3))))
    offers: [(TestClient, Str, List<Text>)] = [
      (bo, "/reports", ["Tip", "Fallen tree"]),
      (bo, "/reports?writers=mine", ["Tip", "Fallen tree"]),
      (bo, "/obstacles/{tree}", []),
      (rae, "/reports", ["Trail closed"]),
      (ann, "/reports", []),
    ]

    for (reader, address, expected) in offers {
      offered = css(".note:has([aria-label^='Correct the mile']) strong")
      expect reader.open_tab(address).texts(offered) == expected
    }
  })
}

test "a wrong mile is explained and stays in the form, and no nearby tree is offered"
    with test_tabs {
  play(() => {
    Board { ann, bo, cy, .. } = set_up_mistake()
    _ = post_report(cy, :fallen_tree(119.9))
    tab = open_form(bo)
    mistakes = [
      ("120.1", "The trail ends at mile 120.0."),
      ("27.25", "Enter a plain number such as 1.5, with at most 1 decimal place."),
    ]

    for (mile, reason) in mistakes {
      tab.type("At mile", mile)
      tab.click("Save")
      expect tab.is_visible(reason) and tab.value("At mile") == mile
      expect tree_miles(ann) == [119.9, 72]
    }

    tab.type("At mile", "120.0")
    expect tab.count(css("#same-tree")) == 0
    tab.click("Save")
    expect tree_miles(ann) == [120, 119.9]
  })
}

test "canceling, or saving the same mile, changes nothing" with test_tabs {
  play(() => {
    bo = set_up_mistake().bo
    _ = post_report(bo, :tip(5), remark: "Camp")
    (tab, before) = (open_form(bo), logged(bo, :mine))
    tab.type("At mile", "27")
    tab.click("Cancel")
    tab.click("Correct the mile of Tip, mile 5.0")
    expect tab.value("At mile") == "5.0"
    tab.press("escape")
    tab.click(correct_tree_at("72.0"))
    expect tab.value("At mile") == "72.0"
    tab.click("Save")
    expect tab.count(css("dialog")) == 0 and logged(bo, :mine) == before
  })
}

// ## Screens that are out of date, or have no signal

test "a form is refused once its report has been corrected or withdrawn, and keeps what was typed"
    with test_tabs {
  play(() => {
    Board { rae, ann, bo, tree, .. } = set_up_mistake()
    (first, second, is_withdrawn) = (open_form(bo), open_form(bo), each(false, true))
    mile = each("28.0", "72.0")
    second.type("At mile", mile)
    if is_withdrawn {
      _ = rae.send(Server.reports.withdraw(tree))
    } else {
      first.type("At mile", "27.0")
      first.click("Save")
    }

    wait(each(0s, 10s))  // The list behind the form may have heard by then.
    second.click("Save")
    expect second.is_visible("That report has already been corrected or withdrawn.")
    expect second.value("At mile") == mile
    expect tree_miles(ann) == if is_withdrawn { [] } else { [27] }
  })
}

test "someone who withdraws a report that has since been corrected is told so" with test_tabs {
  play(() => {
    Board { rae, ann, bo, tree, .. } = set_up_mistake()
    tab = each(rae, bo).open_tab("/reports")
    tab.click("Withdraw Fallen tree, mile 72.0")
    _ = correct(bo, tree, 27)
    tab.click("Withdraw it")
    expect tab.is_visible(
      "Nothing was withdrawn, since its mile has been corrected. Look in Reports."
    )
    expect not tab.is_visible("The report is withdrawn.") and tree_miles(ann) == [27]

    tab.click("Withdraw Fallen tree, mile 27.0")
    tab.click("Withdraw it")
    expect tab.is_visible("The report is withdrawn.") and tree_miles(ann) == []
  })
}

test "with no signal nothing is corrected, and the form keeps what was typed" with test_tabs {
  play(() => {
    Board { ann, bo, .. } = set_up_mistake()
    tab = open_form(bo)
    tab.set_network(:offline)
    tab.type("At mile", "27.0")
    tab.click("Save")
    wait(2m)
    tab.set_network(:ok)
    wait(1m)
    expect tree_miles(ann) == [72] and tab.value("At mile") == "27.0"
    tab.click("Save")
    expect tree_miles(ann) == [27] and loose_ends(tab) == []
  })
}
