// Screens that are left open with no signal. Each last heard from the server on March 1.
import test_tabs { BrowserTab, css }
import server/scenarios { kill, move_clock, start, wait }
import ../share/walks { Walk }
import ./account { joined }
import ./main { play }
import ./outlook { looking_ahead, set_up_board }
import ./positions { northbound, set_walk }
import ./reports { put_away }
import ./springs

with scenarios

fn pass_days(tab: BrowserTab, days: Int) {
  put_away(tab, 24h * days)
  wait(1m)
}

test "with no signal, a spring counts until its report is stale" with test_tabs {
  set_time_limit(3m)
  play(() => {
    _ = set_up_board()
    tab = looking_ahead(northbound)
    tab.set_network(:offline)
    pass_days(tab, 5)
    expect tab.texts(css("#day-1 .verdict")) == ["Flowing", "Dry"]
    expect tab.texts(css("#day-1 .byline span"))[0] == "bo, 7 days ago (Feb 27)"
    expect tab.texts(css("#next-water dd")) == ["4.2 mi", "Willow Seep, at mile 24.2"]
    expect tab.has_text(css("#last-news"), "March 1")

    pass_days(tab, 1)
    expect tab.texts(css("#day-1 .verdict")) == ["Unknown", "Dry"]
    expect tab.texts(css(".arches b")) == ["51.3 mi"]
    expect tab.texts(css("#next-water dd")) == ["51.3 mi", "Pipe Spring, at mile 71.3"]
  })
}

// Puts the devices' clocks this many days ahead of the server's. Losing the signal is then like
// having lost it that long ago, and is far quicker to simulate.
fn set_devices_ahead(days: Int) {
  kill()
  wait(24h * days)
  move_clock(24h * -days)
  start([])
}

fn contents(tab: BrowserTab) -> List<Text> {
  pins = ["flowing", "shut", "dry", "unknown"].map(look => tab.count(css(".ground .is-{look}")))
  tab.texts(css("main > :not(#last-news)")) + pins.map(count => "{count} pins")
}

test "with no signal, each screen shows what the server would have it show that day"
    with test_tabs {
  set_time_limit(3m)
  play(() => {
    (ranger, ann, cy) = (set_up_board(), joined("ann"), joined("cy"))
    set_walk(ann, Walk { ..northbound, days: 4 })
    set_walk(cy, Walk { mile: 75, direction: :southbound, pace: 20, days: 2 })
    springs = ranger.send(Server.springs.list())
    days = each(1, 6, 8)
    set_devices_ahead(days)
    tabs = [ann.open_tab("/"), cy.open_tab("/")]
      + "/ /springs /springs/{springs[1].id} /reports".words().list().map(it => ranger.open_tab(it))
    for tab in tabs { tab.set_network(:offline) }
    wait(1m)
    aged = tabs.map(tab => contents(tab))

    move_clock(24h * days)
    for i, tab in tabs {
      tab.set_network(:ok)
      tab.reload()
      expect aged[i] == contents(tab)
    }
  })
}
