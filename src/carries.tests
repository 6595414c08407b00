import test_tabs { BrowserTab, css }
import server/scenarios { becomes_true, wait }
import ../share/miles { Mile, Span }
import ../share/walks { Walk }
import ./account { joined }
import ./boards { looking_ahead, reopen_trail, set_up_busy_trail, set_up_open_trail }
import ./main { play }
import ./positions { northbound }
import ./reports { post_report }
import ./springs
import ./trail { set_up_trail }

with scenarios

fn longest_shown(tab: BrowserTab) -> List<Text> { tab.texts(css("#longest-stretch dd:not([id])")) }

test "dry, unknown and unlisted springs don't shorten a stretch, and nor does the last day"
    with test_tabs {
  play(() => {
    _ = set_up_open_trail()
    tab = looking_ahead(northbound)
    expect longest_shown(tab) == ["33.3 mi", "From Cold Creek to Pipe Spring"]
    expect tab.texts(css("#time-to-cross")) == ["2.7 days at your pace"]
    expect tab.texts(css("#next-water dd")) == ["4.2 mi", "Willow Seep, at mile 24.2"]
    expect tab.texts(css(".fill-up")) == [
      "It's 13.8 mi to dependable water at Cold Creek.",
      "Fill up for your longest dry stretch. It's 33.3 mi to dependable water at Pipe Spring. You'll pass 2 unknown springs.",
    ]
  })
}

test "a stretch is just as long going south as going north" with test_tabs {
  play(() => {
    _ = set_up_open_trail()
    tab = looking_ahead(Walk { mile: 80, direction: :southbound, pace: 10, days: 5 })
    expect longest_shown(tab) == ["33.3 mi", "From Pipe Spring to Cold Creek"]
    expect tab.texts(css("#time-to-cross")) == ["3.4 days at your pace"]
    expect tab.texts(css("#next-water dd")) == ["8.7 mi", "Pipe Spring, at mile 71.3"]
  })
}

test "the end of the trail isn't taken for water" with test_tabs {
  play(() => {
    _ = set_up_trail()
    tab = looking_ahead(northbound)
    expect longest_shown(tab) == ["100.0 mi", "From here to Granite Pass"]
    expect tab.texts(css("#next-water dd")) == ["None", "All the way to Granite Pass"]
  })
}

test "a hiker is warned at the last spring, and then reaches the end" with test_tabs {
  play(() => {
    _ = set_up_open_trail()
    tab = looking_ahead(Walk { mile: 20, direction: :southbound, pace: 25, days: 5 })
    expect tab.texts(css(".fill-up"))
      == ["There's no dependable water in the last 8.4 mi to Border Monument."]
    tab.click("I'm here, at mile 0.0")
    expect tab.is_visible("You're at the end of the trail. Well walked!")
  })
}

test "an open screen follows a new report, its withdrawal, and an old one going stale"
    with test_tabs {
  play(() => {
    ranger = set_up_open_trail()
    tab = looking_ahead(northbound)
    lost =
      ranger.send(Server.springs.list()).first_where(it => it.details.name == "Lost Spring")?.id
    report = post_report(ranger, :water(lost else "", :flowing))
    expect becomes_true(
      5s,
      () => longest_shown(tab) == ["19.6 mi", "From Lost Spring to Pipe Spring"],
    )
    _ = ranger.send(Server.reports.withdraw(report))
    expect becomes_true(5s, () => longest_shown(tab)[0] == "33.3 mi")

    tab.hide()
    wait(24h)
    tab.show()
    expect becomes_true(
      5s,
      () => longest_shown(tab) == ["47.1 mi", "From Willow Seep to Pipe Spring"],
    )
  })
}

// ## Closures

test "a spring in a closure ends no stretch, until the closure is withdrawn" with test_tabs {
  play(() => {
    ranger = set_up_busy_trail()
    tab = looking_ahead(northbound)
    expect tab.texts(css(".arches b")) == ["4.2 mi", "47.1 mi"]
    expect longest_shown(tab) == ["47.1 mi", "From Willow Seep to Pipe Spring"]
    expect tab.texts(css("#time-to-cross")) == ["3.8 days at your pace"]
    expect tab.texts(css(".fill-up")) == [
      "Fill up for your longest dry stretch. It's 47.1 mi to dependable water at Pipe Spring. You'll pass 2 unknown springs.",
    ]
    expect tab.count(css("#day-1 .fill-up")) == 1
    expect tab.texts(css("#day-2 .headline .badge")) == ["Flowing", "In a closure"]
    expect tab.count(css(".ground .is-flowing")) == 2
    expect tab.name_of(css(".ground .is-shut")) == "Cold Creek, mile 38.0: flowing, in a closure"

    reopen_trail(ranger)
    expect becomes_true(5s, () => tab.texts(css(".arches b")) == ["4.2 mi", "13.8 mi", "33.3 mi"])
  })
}

test "a spring in a closure ends no stretch going south, or for a hiker who is at it"
    with test_tabs {
  play(() => {
    _ = set_up_busy_trail()
    (mile, distance): (Mile, Str) = each((71.3, "47.1 mi"), (38, "13.8 mi"))
    tab = looking_ahead(Walk { mile, direction: :southbound, pace: 12.5, days: 3 })
    expect tab.texts(css("#next-water dd")) == [distance, "Willow Seep, at mile 24.2"]
    expect tab.count(css(".note:has(.danger)")) == 1
    expect tab.count(css(".note:has(.danger) .fill-up")) == 0
  })
}

test "a spring in a closure ends no stretch of the whole trail, and its row and its page say why"
    with test_tabs {
  play(() => {
    tab = set_up_busy_trail().open_tab("/springs")
    expect tab.texts(css(".arches b")) == ["8.4 mi", "15.8 mi", "47.1 mi", "48.7 mi"]
    expect tab.texts(css("tbody tr:has(.danger) a")) == ["Cold Creek"]
    expect tab.texts(css("tbody tr:has(.danger) .badge")) == ["Flowing", "In a closure"]
    tab.click("Cold Creek")
    expect tab.texts(css(".judgment")) == ["Flowing In a closure Last seen flowing 7 days ago."]
  })
}

test "a hiker's stale closure closes the springs in it, as far as its very ends" with test_tabs {
  play(() => {
    _ = set_up_open_trail()
    (closed, longest) = each(
      (Span.between(38, 40.5), "47.1 mi"),
      (Span.between(38.1, 40.5), "33.3 mi"),
      (Span.between(36, 38), "47.1 mi"),
      (Span.between(36, 37.9), "33.3 mi"),
    )
    _ = post_report(joined("cy"), :closure(closed), days_ago: 30)
    expect longest_shown(looking_ahead(northbound))[0] == longest
  })
}
