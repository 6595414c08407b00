// The later days of a long closure.
import test_tabs { BrowserTab, css }
import server/scenarios { becomes_true, wait }
import ../share/miles { Span }
import ../share/walks { Walk }
import ./boards { Board, set_up_board }
import ./clocks { put_away }
import ./corrections { correct }
import ./main { play }
import ./obstacles { say, stretches }
import ./positions { set_walk }
import ./reports { post_report }

with scenarios

const nothing = "There are no springs or reports on this day's walk."

// Each day's lines about closures and springs, in order.
fn days_of(tab: BrowserTab) -> List<List<Text>> {
  List.filled_by(
    tab.count(css(".day")),
    done => tab.texts(css("#day-{done + 1} :is(.still-closed, .headline strong, .nothing)")),
  )
}

test "a closure has one note, and a line on each later day, until it's cleared" with test_tabs {
  play(() => {
    Board { rae, ann, cy, closure, .. } = set_up_board()
    moved = correct(rae, closure, 41, to: 60)
    set_walk(cy, Walk { mile: 62, direction: :southbound, pace: 10, days: 3 })
    (anns, cys, line) = (ann.open_tab("/"), cy.open_tab("/"), "Still closed: miles 41.0 to 60.0")
    expect days_of(anns) == [["Willow Seep", "Fallen tree"], ["Cold Creek", "Trail closed"], [line]]
    expect anns.texts(css("#day-2 .distance")) == ["in 18.0 mi", "in 21.0 mi"]
    expect days_of(cys) == [["Trail closed"], [line], [line, "Cold Creek"]]
    expect cys.texts(css("#day-1 .distance")) == ["in 2.0 mi"]

    _ = say(rae, moved, :cleared, 0)
    expect becomes_true(5s, () => days_of(anns)[2] == [nothing])
    expect becomes_true(5s, () => days_of(cys)[1..] == [[nothing], ["Cold Creek"]])
  })
}

test "a day has the line just if it walks some of the closure, with a signal or none"
    with test_tabs {
  set_time_limit(2m)
  play(() => {
    Board { rae, ann, closure, .. } = set_up_board()
    goes_on = each(false, true)
    _ = correct(rae, closure, 41, to: if goes_on { 45.1 } else { 45 })
    (tab, line) =
      (ann.open_tab("/"), if goes_on { "Still closed: miles 41.0 to 45.1" } else { nothing })
    expect days_of(tab)[2] == [line]
    tab.set_network(:offline)
    put_away(tab, 48h)
    wait(15s)
    expect days_of(tab)[2] == [line] and tab.is_visible(css("#last-news"))
  })
}

test "closures that overlap each have a line on the later days, from south to north"
    with test_tabs {
  play(() => {
    Board { ann, bo, cy, .. } = set_up_board()
    _ = post_report(bo, :closure(Span.between(38, 50)))
    _ = post_report(cy, :closure(Span.between(30, 46)))
    (tab, cys, bos) =
      (ann.open_tab("/"), "Still closed: miles 30.0 to 46.0", "Still closed: miles 38.0 to 50.0")
    expect [1, 2, 3].map(day => tab.texts(css("#day-{day} .still-closed")))
      == [[], [cys], [cys, bos]]
    expect stretches(ann) == [4.2, 47.1]
  })
}

test "a ranger's closure that a hiker found open still has its line on a later day" with test_tabs {
  play(() => {
    Board { rae, ann, bo, closure, .. } = set_up_board()
    _ = say(bo, correct(rae, closure, 41, to: 60), :cleared, 0)
    tab = ann.open_tab("/")
    expect tab.has_text(css("#day-2"), "Reported open, not confirmed by a ranger")
    expect days_of(tab)[2] == ["Still closed: miles 41.0 to 60.0"]
    expect stretches(ann) == [4.2, 13.8, 33.3]
  })
}
