import tasks
import test_tabs
import server/scenarios { TestClient, kill, start, wait }
import ./account { joined }
import ./main { play }
import ./outlook
import ./trail { set_up_trail }

with scenarios

pub const northbound = Walk { mile: 20, direction: :northbound, pace: 12.5, days: 3 }

pub fn set_walk(hiker: TestClient, walk: Walk) {
  saved = hiker.send(Server.positions.mine())?.walk
  _ = hiker.send(Server.positions.save(Edit.of(saved, some(walk))))
}

test "a hiker saves a position, turns round, and then has it forgotten" with test_tabs {
  play(() => {
    _ = set_up_trail()
    ann = joined("ann")
    tab = ann.open_tab("/")
    tab.type("Miles a day", "12.5")
    tab.click("North to Granite Pass")
    tab.type("Your mile", "120.1")
    tab.click("Look ahead")
    expect tab.is_visible("The trail ends at mile 120.0.")
    tab.type("Your mile", "20.25")
    tab.click("Look ahead")
    expect ann.send(Server.positions.mine()) is none
    tab.type("Your mile", "20.2")
    tab.click("Look ahead")
    expect tab.is_visible("North from mile 20.2") and tab.address() == "/"
    expect tab.is_visible("5 days toward Granite Pass, at 12.5 miles a day")

    tab.click("Update position")
    tab.click("South to Border Monument")
    tab.type("Days to look ahead", "1")
    tab.click("Look ahead")
    expect tab.is_visible("South from mile 20.2")
    expect tab.is_visible("1 day toward Border Monument, at 12.5 miles a day")

    tab.click("Update position")
    tab.click("Forget my position")
    expect tab.is_visible("Where are you?") and ann.send(Server.positions.mine()) is none
  })
}

test "a position lasts through a restart, and the hiker is told how old it is" with test_tabs {
  play(() => {
    hiker = set_up_trail()
    set_walk(hiker, northbound)
    kill()
    wait(48h)
    start([])
    (tab, reminder) =
      (hiker.open_tab("/"), "You saved this position 2 days ago. Update it if you've moved.")
    expect tab.is_visible(reminder)

    // They've been resting, so they save it as it is.
    tab.click("Update position")
    tab.click("Look ahead")
    expect not tab.is_visible(reminder)
  })
}

test "a save that arrives late doesn't move the hiker back" {
  play(() => {
    hiker = set_up_trail()
    set_walk(hiker, northbound)
    late = Edit.of(some(northbound), some(Walk { ..northbound, mile: 25 }))
    set_walk(hiker, Walk { ..northbound, mile: 30 })
    expect hiker.send(Server.positions.save(late)) fails e and e.code == "changed_elsewhere"
  })
}

test "two hikers who save at once each get their own position and notes" {
  play(() => {
    hikers = [set_up_trail(), joined("ann")]
    plans = [northbound, Walk { ..northbound, mile: 77.7 }]
    _ = tasks.map_index(
      2,
      i => hikers[i].send(Server.positions.save(Edit.of(none, some(plans[i])))),
    )
    for i, hiker in hikers {
      expect hiker.send(Server.positions.mine())?.walk == plans[i]
      expect hiker.send(Server.outlook.mine())?.days.first()?.from == plans[i].mile
    }
  })
}
