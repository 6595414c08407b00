// These measure long names on a phone's screen, in a real browser.
import test_tabs { BrowserTab, css }
import server/scenarios { TestClient, wait }
import ../share/miles { Span }
import ./account { signed_in }
import ./boards { looking_ahead, set_up_busy_trail }
import ./main { play }
import ./obstacles { say }
import ./people { invited }
import ./positions { northbound, set_walk }
import ./reports { post_report }
import ./springs { add_spring, unlist }
import ./trail { change_trail, juniper_crest }

with scenarios

test "a spring's whole name fits under the next dependable water" with test_tabs {
  play(() => {
    (ranger, name) = (set_up_busy_trail(), "W".repeat(60))
    _ = post_report(ranger, :water(add_spring(ranger, name, 21), :flowing))
    tab = looking_ahead(northbound)
    tab.resize(390, 800)
    expect tab.texts(css("#next-water dd")) == ["1.0 mi", "{name}, at mile 21.0"]
    expect not tab.overflows_horizontally(css("html, #next-water, #next-water dd"))
  })
}

// Gives everything the longest name that it can have, with no spaces. Returns an admin, and the id
// of the first spring ahead of `northbound`.
fn set_up_long_names() -> (TestClient, Text) {
  (admin, name) = (signed_in("admin"), "W".repeat(60))
  change_trail(admin, trail.Details { ..juniper_crest, name, south_end: name, north_end: name })
  (hiker, _) = invited("w".repeat(60), called: "W".repeat(100))
  (near, far) = (add_spring(admin, name, 21), add_spring(admin, name, 90))
  for id in [near, far] { _ = post_report(hiker, :water(id, :flowing)) }
  closure = post_report(admin, :closure(Span.between(22, 23)), days_ago: 2, remark: name)
  _ = (say(hiker, closure, :still_there, 1, name), say(hiker, closure, :cleared, 0))
  _ = say(hiker, post_report(hiker, :fallen_tree(25), days_ago: 1, remark: name), :cleared, 0)
  unlist(admin, add_spring(admin, name, 5))
  (admin, near)
}

// The drawing is left out, since it's meant to scroll.
const boxes = """
  html, main, nav, .brand, h1, h2, p, dd, li, label, dialog, :has(> table), [role=tooltip],
  [role=listbox], [role=option]
  """

fn fits(tab: BrowserTab) -> Bool {
  not tab.overflows_horizontally(css(boxes))
    and tab.bounding_box(css(".brand span")).height
      <= tab.bounding_box(css(".shell > header")).height
}

test "no name runs off any screen, or is cut off" with test_tabs {
  set_time_limit(2m)
  play(() => {
    (admin, spring) = set_up_long_names()
    tab = admin.open_tab("/")
    tab.resize(each(390, 800), 800)
    var spilling: List<Text> = if fits(tab) { [] } else { ["the first visit"] }
    set_walk(admin, northbound)
    closure = admin.send(Server.obstacles.uncleared())[0].id
    screens = "/ /springs /springs/{spring} /obstacles /obstacles/{closure} /reports /people /trail"
    for address in "{screens} /account".words() {
      tab.visit(address)
      if not fits(tab) { spilling.push(address) }
    }

    expect spilling == []
  })
}

test "no name runs off anything that opens over a screen" with test_tabs {
  set_time_limit(2m)
  play(() => {
    (admin, spring) = set_up_long_names()
    set_walk(admin, northbound)
    tab = admin.open_tab("/")
    tab.resize(390, 800)
    menu = "Change {"w".repeat(60)}@example.com"
    visits: List<(Text, List<Text>)> = [
      (
        "/",
        ["1 cleared", "Still there: Fallen tree, mile 25.0", "Keep for later", "Update position"],
      ),
      (
        "/springs/{spring}",
        [css("button", text: "Show email"), "Unlist", "Cancel", css(".byline button")],
      ),
      ("/reports/new", ["Which spring?"]),
      (
        "/people",
        [menu, "Withdraw all their reports", "Withdraw all", menu, "Withdraw all their reports"],
      ),
    ]

    var spilling = List<Text>()
    tab.hover(css("#longest-arch"))
    wait(2s)
    if not fits(tab) { spilling.push("a tooltip") }
    for (address, targets) in visits {
      tab.visit(address)
      for target in targets {
        tab.click(target)
        if not fits(tab) { spilling.push(target) }
      }
    }

    expect spilling == []
  })
}
