import tasks
import test_tabs { css }
import server/scenarios { TestClient }
import ./account { joined }
import ./conditions
import ./main { play }
import ./people { invited }
import ./trail { change_trail, juniper_crest, set_up_trail }

with scenarios

pub fn add_spring(ranger: TestClient, name: PlaceName, mile: Mile) -> Text {
  ranger.send(Server.springs.add(Details { name, mile }))
}

pub fn unlist(ranger: TestClient, id: Str) {
  ranger.send(Server.springs.set_listed(Seen.of(listing(ranger, id)), false))
}

fn listing(reader: TestClient, id: Str) -> Listing { reader.send(Server.conditions.one(id)).spring }

test "a ranger lists, corrects, unlists and relists a spring" with test_tabs {
  play(() => {
    ranger = set_up_trail()
    _ = add_spring(ranger, "Willow Seep", 20)
    tab = ranger.open_tab("/springs")
    tab.click("Add a spring")
    tab.type("Name", "Bear Spring")
    tab.type("At mile", "120.1")
    tab.click("Save")
    expect tab.is_visible("The trail ends at mile 120.0.")
    tab.type("At mile", "104.5")
    tab.click("Save")
    expect tab.texts(css("a.row-link")) == ["Willow Seep", "Bear Spring"]

    tab.click("Bear Spring")
    tab.click("Edit")
    tab.type("At mile", "4.5")
    tab.click("Save")
    expect tab.is_visible("Mile 4.5")
    tab.click("Unlist")
    tab.click("Unlist it")
    tab.click("Springs")
    expect tab.texts(css("a.row-link")) == ["Willow Seep"]

    tab.click("Bear Spring")
    tab.click("List it again")
    tab.click("Springs")
    expect tab.texts(css("a.row-link")) == ["Bear Spring", "Willow Seep"]
  })
}

test "a hiker isn't offered a ranger's buttons, and can't make their calls" with test_tabs {
  play(() => {
    (id, ann) = (add_spring(set_up_trail(), "Willow Seep", 20), joined("ann"))
    tab = ann.open_tab("/springs")
    expect not tab.is_visible("Add a spring")
    tab.click("Willow Seep")
    expect not tab.is_visible("Edit") and not tab.is_visible("Unlist")
    tab.visit("/trail")
    expect tab.is_visible("Only a ranger can do that.")

    moving = Edit.of(listing(ann, id).details, Details { name: "Willow Seep", mile: 1 })
    expect add_spring(ann, "Mirage", 1) fails e and e.kind is :forbidden
    expect ann.send(Server.springs.change(id, moving)) fails e and e.kind is :forbidden
    expect unlist(ann, id) fails e and e.kind is :forbidden
  })
}

test "when two rangers list the same spring at once, it's listed once" {
  play(() => {
    rangers = [set_up_trail(), invited("rae", :ranger).0]
    names: [PlaceName] = ["Willow Seep", "willow seep "]
    replies = tasks.map_index(2, i => rangers[i].post_call(Server.springs.add(Details {
      name: names[i],
      mile: 20,
    })))

    expect replies.count(reply => reply.status() == 200) == 1
    expect replies.count(reply => reply.contains("is already listed at mile 20.0.")) == 1
  })
}

test "the trail can't be shortened past a listed spring" {
  play(() => {
    ranger = set_up_trail()
    (id, shorter) =
      (add_spring(ranger, "Willow Seep", 20.1), trail.Details { ..juniper_crest, length: 20 })
    expect change_trail(ranger, shorter) fails e
      and e.message == "The board has notes as far as mile 20.1."
    unlist(ranger, id)
    change_trail(ranger, shorter)
    relisting = Server.springs.set_listed(Seen.of(listing(ranger, id)), true)
    expect ranger.send(relisting) fails e and e.message == "The trail ends at mile 20.0."
  })
}

test "a ranger whose screen is out of date can't edit or unlist a spring unseen" {
  play(() => {
    ranger = set_up_trail()
    seen = listing(ranger, add_spring(ranger, "Willow Seep", 20))
    _ = ranger.send(Server.springs.change(seen.id, Edit.of(seen.details, Details {
      name: "Willow Seep",
      mile: 21,
    })))

    renaming = Edit.of(seen.details, Details { name: "Willow Spring", mile: 20 })
    expect ranger.send(Server.springs.change(seen.id, renaming)) fails e
      and e.code == "changed_elsewhere"
    expect ranger.send(Server.springs.set_listed(Seen.of(seen), false)) fails e
      and e.code == "changed_elsewhere"
  })
}
