// Screens that are left open with no signal. Each last heard from the server on March 1.
import test_server
import test_tabs { BrowserTab, css }
import server/scenarios { becomes_true, consistently, wait }
import ../share/walks { Walk }
import ./account { joined }
import ./boards { looking_ahead, set_up_busy_trail, set_up_open_trail }
import ./clocks { put_away, set_devices_ahead, set_server_behind }
import ./main { play, play_with_two_clocks }
import ./obstacles { say }
import ./positions { northbound, set_walk }
import ./reports { post_report }
import ./springs { add_spring }

with scenarios

test "with no signal, a spring counts until its report is stale" with test_tabs {
  set_time_limit(3m)
  play(() => {
    _ = set_up_busy_trail()
    tab = looking_ahead(northbound)
    tab.set_network(:offline)
    put_away(tab, 24h * 5)
    wait(15s)
    expect tab.texts(css("#day-1 .spring-status")) == ["Flowing", "Dry"]
    expect tab.texts(css("#day-1 .byline span"))[0] == "bo, 7 days ago (Feb 27)"
    expect tab.texts(css("#next-water dd")) == ["4.2 mi", "Willow Seep, at mile 24.2"]
    expect tab.has_text(css("#last-news"), "March 1")

    put_away(tab, 24h)
    wait(15s)
    expect tab.texts(css("#day-1 .spring-status")) == ["Unknown", "Dry"]
    expect tab.texts(css(".arches b")) == ["51.3 mi"]
    expect tab.texts(css("#next-water dd")) == ["51.3 mi", "Pipe Spring, at mile 71.3"]
  })
}

fn contents(tab: BrowserTab) -> List<Text> {
  pins = ["flowing", "shut", "dry", "unknown"].map(look => tab.count(css(".ground .is-{look}")))
  tab.texts(css("main > :not(#last-news)")) + pins.map(count => "{count} pins")
}

test "with no signal, each screen shows what the server would have it show that day"
    with test_tabs {
  set_time_limit(10m)
  play_with_two_clocks(() => {
    (ranger, ann, cy) = (set_up_busy_trail(), joined("ann"), joined("cy"))
    set_walk(ann, Walk { ..northbound, days: 4 })
    set_walk(cy, Walk { mile: 75, direction: :southbound, pace: 20, days: 2 })
    springs = ranger.send(Server.springs.list())
    found = ranger.send(Server.obstacles.uncleared())
    _ = (
      say(cy, found[0].id, :still_there, 2),
      say(cy, post_report(cy, :fallen_tree(50), 9), :cleared, 3),
    )
    days = each(1, 6, 8)
    set_devices_ahead(days)
    tabs = [ann.open_tab("/"), cy.open_tab("/")]
      + "/ /springs /springs/{springs[1].id} /reports /obstacles /obstacles/{found[0].id}".words()
        .list()
        .map(it => ranger.open_tab(it))
    for tab in tabs { tab.set_network(:offline) }
    wait(15s)
    aged = tabs.map(tab => contents(tab))

    set_server_behind(days: 0)
    for i, tab in tabs {
      tab.set_network(:ok)
      tab.reload()
      expect aged[i] == contents(tab)
    }
  })
}

fn arches(tab: BrowserTab) -> List<Text> { tab.texts(css(".arches b")) }

test "after ten days nothing is dependable, and a line says why until the signal is back"
    with test_tabs {
  set_time_limit(3m)
  play_with_two_clocks(() => {
    pipe = set_up_busy_trail().send(Server.springs.list())[6].id
    set_devices_ahead(10)
    (tab, cy) = (looking_ahead(northbound), joined("cy"))
    (table, page) = (cy.open_tab("/springs"), cy.open_tab("/springs/{pipe}"))
    for open in [tab, table, page] { open.set_network(:offline) }
    wait(20s)
    tab.click("Dismiss")
    wait(20s)
    expect tab.texts(css(".spring-status")) == List.filled(4, Text("Unknown"))
    expect tab.texts(css("#day-2 .headline"))
      == ["Trail closed miles 36.0 to 40.5 Stale", "Cold Creek mile 38.0 Unknown In a closure"]
    expect tab.is_visible("Admin, 10 days ago (Mar 1)")
    expect arches(tab) == ["at least 75.0 mi →"] and tab.count(css(".fill-up")) == 0
    expect tab.texts(css("#longest-stretch dd")) == [
      "at least 75.0 mi",
      "From here to somewhere past mile 95.0",
      "at least 6.0 days at your pace",
    ]
    expect tab.texts(css("#next-water dd")) == ["None known", "Your news ends at mile 95.0"]
    expect table.texts(css("tbody .spring-status")) == List.filled(7, Text("Unknown"))
    expect page.texts(css(".judgment"))
      == ["Unknown Last seen flowing 10 days ago, which is too long ago to count on."]
    for open in [tab, table, page] {
      expect open.has_text(css("main > :first-child"), "Your last news is from March 1, 2027.")
    }

    set_server_behind(days: 0)
    tab.set_network(:ok)
    expect becomes_true(10s, () => not tab.is_visible(css("#last-news")))
    expect arches(tab) == ["100.0 mi →"]
  })
}

test "when the last stretch's water goes stale, the advice is for the next that was heard of"
    with test_tabs {
  set_time_limit(3m)
  play_with_two_clocks(() => {
    // The screen hears of the trail as far as mile 85.
    (ranger, is_heard_of) = (set_up_busy_trail(), each(true, false))
    _ = post_report(ranger, :water(add_spring(ranger, "Trough", 80), :flowing), days_ago: 7)
    tarn = add_spring(ranger, "Tarn", if is_heard_of { 85 } else { 85.1 })
    _ = post_report(ranger, :water(tarn, :flowing), days_ago: 6)
    set_devices_ahead(1)
    tab = looking_ahead(Walk { mile: 65, direction: :northbound, pace: 10, days: 1 })
    tab.set_network(:offline)
    wait(15s)
    advice = if is_heard_of {
      "It's 13.7 mi to dependable water at Tarn. You'll pass 1 unknown spring."
    } else {
      "There's no dependable water for at least 13.7 mi. You'll pass at least 1 unknown spring."
    }

    expect tab.texts(css(".fill-up")) == ["Fill up for your longest dry stretch. {advice}"]
    expect tab.count(css(".later li")) == (if is_heard_of { 1 } else { 0 })
    expect tab.is_visible(css(".later .expiring")) == is_heard_of
  })
}

test "with a signal, a clock that's ten days fast changes nothing" with test_tabs {
  set_time_limit(3m)
  play_with_two_clocks(() => {
    _ = set_up_busy_trail()
    set_devices_ahead(10)
    tab = looking_ahead(northbound)
    for _ in 0..2 {
      expect consistently(12s, () => arches(tab) == ["4.2 mi", "47.1 mi"])
      expect not tab.is_visible(css("#last-news"))

      // The server has nothing new to say when the signal comes back.
      tab.set_network(:offline)
      expect becomes_true(20s, () => tab.is_visible(css("#last-news")))
      tab.set_network(:ok)
      expect becomes_true(10s, () => not tab.is_visible(css("#last-news")))
    }
  })
}

test "with no signal, a clock that's ten days slow brings back no water" with test_tabs {
  play_with_two_clocks(() => {
    _ = set_up_busy_trail()
    set_server_behind(days: -10)
    tab = looking_ahead(northbound)
    heard = contents(tab)
    tab.set_network(:offline)
    wait(1m)
    expect tab.texts(css("#day-3 .headline")) == ["Lost Spring mile 51.7 Unknown"]
    expect contents(tab) == heard and not tab.is_visible(css("#last-news"))
  })
}

test "a screen ages as soon as it's woken, and at midnight on the trail" with test_tabs {
  set_time_limit(3m)
  play(() => {
    _ = set_up_open_trail()
    tab = looking_ahead(northbound)
    tab.set_network(:offline)
    if each(true, false) {
      put_away(tab, 24h)
    } else {
      put_away(tab, 22h + 55m)  // It's March 2 in UTC.
      wait(1m)
      expect tab.texts(css("dd.longest")) == ["33.3 mi"] and not tab.is_visible(css("#last-news"))
      wait(5m)
    }

    expect tab.texts(css("dd.longest")) == ["47.1 mi"] and tab.is_visible(css("#last-news"))
  })
}

test "a screen ages even while a save is waiting for its answer" with test_tabs {
  play_with_two_clocks(() => {
    _ = set_up_open_trail()
    set_devices_ahead(1)
    tab = looking_ahead(northbound)
    tab.set_network(:lost_reply(1))
    tab.click("I'm here, at mile 32.5")
    tab.set_network(:offline)
    wait(20s)
    expect tab.texts(css("dd.longest")) == ["47.1 mi"] and tab.is_visible(css("#last-news"))
  })
}

test "a weak signal that brings the date, but not all of a screen's news, leaves the line up"
    with test_tabs {
  set_time_limit(3m)
  play_with_two_clocks(() => {
    ranger = set_up_busy_trail()
    (seep, tree) =
      (ranger.send(Server.springs.list())[1].id, ranger.send(Server.obstacles.uncleared())[0].id)
    set_devices_ahead(1)
    visits: List<(Text, Text)> = [
      ("/", "outlook/mine"),
      ("/springs", "conditions/all"),
      ("/springs", "strips/whole_trail"),
      ("/springs/{seep}", "conditions/one"),
      ("/reports", "reports/log"),
      ("/obstacles", "obstacles/uncleared"),
      ("/obstacles/{tree}", "obstacles/one"),
      ("/obstacles/{tree}", "reports/about_obstacle"),
    ]

    (tab, (address, lost)) = (looking_ahead(northbound), each(visits))
    tab.visit(address)
    tab.set_network(:offline)
    set_server_behind(days: 0)
    wait(20s)
    aged = contents(tab)
    tab.set_network(:lost_request(test_server.every_time), only: lost)
    wait(20s)
    expect contents(tab) == aged and tab.has_text(css("#last-news"), "March 1")
    tab.set_network(:ok)
    expect becomes_true(1m, () => not tab.is_visible(css("#last-news")))
  })
}

// ## On a phone

test "the notice of no signal is clear of the tabs, and a distance keeps its unit" with test_tabs {
  set_time_limit(3m)
  play_with_two_clocks(() => {
    _ = set_up_busy_trail()
    set_devices_ahead(10)
    tab = looking_ahead(northbound)
    tab.resize(each(390, 760), 800)
    tab.set_network(:offline)
    wait(20s)
    notice = tab.bounding_box(css("#notices"))
    expect tab.is_visible("Dismiss") and not notice.overlaps(tab.bounding_box(css(".shell nav")))

    expect tab.texts(css("dd.longest")) == ["at least 75.0 mi"]
    one_line = tab.bounding_box(css("#next-water dd", text: "None known")).height
    expect tab.bounding_box(css("dd.longest span", text: "75.0 mi")).height < 1.5 * one_line
  })
}
