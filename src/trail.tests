import test_tabs { css }
import server/scenarios { TestClient, anonymous }
import ./account { joined, signed_in }
import ./main { play }

pub const juniper_crest = Details {
  name: "Juniper Crest Trail",
  south_end: "Border Monument",
  north_end: "Granite Pass",
  length: 120,
  time_zone: "America/Los_Angeles",
}

// Has the admin describe the trail, and returns them.
pub fn set_up_trail() -> TestClient {
  admin = signed_in("admin")
  change_trail(admin, juniper_crest)
  admin
}

pub fn change_trail(ranger: TestClient, changed: Details) {
  _ = ranger.send(
    Server.trail.describe(Edit.of(ranger.send(Server.trail.details()), some(changed)))
  )
}

test "a hiker waits while a ranger sets up a new board" with scenarios, test_tabs {
  play(() => {
    (hiker, ranger) = (joined("ann").open_tab("/"), signed_in("admin").open_tab("/"))
    expect hiker.is_visible("No trail yet") and not hiker.is_visible("Set up the trail")

    ranger.click("Set up the trail")
    ranger.type("Trail name", "Juniper Crest Trail")
    ranger.type("South end", "Border Monument")
    ranger.type("North end", "Granite Pass")
    ranger.type("Length in miles", "120")
    ranger.type("Time zone", "America/Los Angeles")
    ranger.click("Save the trail")
    expect signed_in("admin").send(Server.trail.details()) == juniper_crest
    expect test_tabs.becomes_true(5s, () => hiker.has_text(css(".brand"), "Juniper Crest Trail"))
  })
}

test "only a ranger can describe the trail, and its time zone has to exist" with scenarios {
  play(() => {
    expect change_trail(joined("ann"), juniper_crest) fails e
      and e.message == "Only a ranger can do that."
    expect anonymous().send(Server.trail.details()) fails e and e.kind is :signed_out
    expect change_trail(signed_in("admin"), Details { ..juniper_crest, time_zone: "Mars" }) fails e
      and e.message == "Choose a time zone from the list."
  })
}

test "a ranger whose form is out of date doesn't overwrite the trail" with scenarios {
  play(() => {
    late = Edit<Details?>.of(none, Details { ..juniper_crest, name: "Another Trail" })
    expect set_up_trail().send(Server.trail.describe(late)) fails e
      and e.code == "changed_elsewhere"
  })
}
