import tasks
import test_tabs { css }
import server/scenarios { TestClient, anonymous, becomes_true, checkpoint }
import ./account { joined, mailed_code, signed_in }
import ./boards { looking_ahead, set_up_busy_trail }
import ./main { play }
import ./people
import ./positions { northbound }
import ./reports { post_report }
import ./reset
import ./roles { Role }
import ./springs

// Returns someone whom the admin has invited, and their account's id.
pub fn invited(name: Str, role: Role = :hiker, called: Str? = none) -> (TestClient, Text) {
  (admin, since) = (signed_in("admin"), checkpoint())
  admin.send(Server.people.invite(called else name, "{name}@example.com", role))
  anonymous().send(Server.reset.set_password(mailed_code(name, since), "a-password"))
  (signed_in(name), id_of(admin, name))
}

pub fn id_of(staff: TestClient, name: Str) -> Text {
  everyone = staff.send(Server.people.list())
  copy (everyone.first_where(it => it.email == "{name}@example.com") else panic("not listed")).id
}

test "an admin invites someone as a ranger, demotes them, and disables them"
    with scenarios, test_tabs {
  play(() => {
    (office, since) = (signed_in("admin").open_tab("/account"), checkpoint())
    office.click("People")
    office.click("Invite someone")
    office.type("Their name", "ann")
    office.type("Their email", "ann@example.com")
    office.type("Their role", "ranger")
    office.click("Invite")
    anonymous().send(Server.reset.set_password(mailed_code("ann", since), "a-password"))

    ann = signed_in("ann")
    expect ann.send(Server.people.list()).size == 2
    office.reload()
    office.click("Change ann@example.com")
    office.click("Make hiker")
    expect ann.send(Server.people.list()) fails e and e.kind is :forbidden
    office.click("Change ann@example.com")
    office.click("Disable")
    expect ann.send(Server.people.list()) fails e and e.kind is :signed_out
  })
}

test "a ranger can't give a role, or change their equals or an admin" with scenarios {
  play(() => {
    ((ann, _), _) = (invited("ann", :ranger), invited("bo", :ranger))
    inviting = Server.people.invite("cy", "cy@example.com", :ranger)
    expect ann.send(inviting) fails e and e.kind is :forbidden
    for person in ann.send(Server.people.list()) {
      expect ann.send(Server.people.set_disabled(person.id, true)) fails e and e.kind is :forbidden
    }
  })
}

test "an admin can disable another, even the first, but not themselves" with scenarios {
  play(() => {
    ((ann, ann_id), first) = (invited("ann", :admin), signed_in("admin"))
    ann.send(Server.people.set_disabled(id_of(ann, "admin"), true))
    expect first.send(Server.people.list()) fails e and e.kind is :signed_out
    expect ann.send(Server.people.set_disabled(ann_id, true)) fails e and e.kind is :forbidden
  })
}

test "a ranger is offered changes only to hikers, and an admin to anyone else" with scenarios {
  play(() => {
    ((rae, _), _, _) = (invited("rae", :ranger), invited("al", :admin), joined("bo"))
    offered = [rae, signed_in("admin")].map(
      staff => staff.send(Server.people.list())
        .filter(it => it.may_change)
        .map(it => it.name)
        .sorted()
    )
    expect offered == [["bo"], ["al", "bo", "rae"]]
  })
}

// ## A vandal

// Two hikers are both named Sam. The first, who is returned, makes up water at two springs, and the
// second reports a fallen tree.
fn set_up_namesakes(ranger: TestClient) -> (TestClient, Text) {
  (vandal, vandal_id) = invited("sam1", called: "Sam")
  for spring in ranger.send(Server.springs.list()) {
    if spring.details.name is "Lost Spring" | "Miner's Well" {
      _ = post_report(vandal, :water(spring.id, :flowing))
    }
  }

  _ = post_report(invited("sam2", called: "Sam").0, :fallen_tree(30))
  (vandal, vandal_id)
}

test "a ranger can tell namesakes' reports apart by their addresses" with scenarios, test_tabs {
  play(() => {
    _ = set_up_namesakes(set_up_busy_trail())
    office = invited("rae", :ranger).0.open_tab("/reports")
    office.click(css(".reports > li:nth-child(3) button", text: "Show email"))  // Lost Spring
    expect office.texts(css(".email")) == ["sam1@example.com"]
    office.click("Show email for Fallen tree, mile 30.0")
    expect office.texts(css(".email")) == ["sam2@example.com", "sam1@example.com"]
  })
}

test "a hiker isn't offered or sent a writer's address" with scenarios, test_tabs {
  play(() => {
    _ = set_up_namesakes(set_up_busy_trail())
    (tab, ann) = (looking_ahead(northbound), signed_in("ann"))
    for link in ["Lost Spring", "Springs", "Reports"] { tab.click(link) }
    expect not tab.is_visible("Show email")
    expect tab.received_text().contains("Sam") and not tab.received_text().contains("sam1@")
    for report in ann.send(Server.reports.log(:everyone, "")).reports {
      expect ann.send(Server.people.writers_email(report.id)) fails e and e.kind is :forbidden
    }
  })
}

test "a withdrawn report doesn't lead to its writer" with scenarios {
  play(() => {
    ranger = set_up_busy_trail()
    id = post_report(signed_in("bo"), :fallen_tree(3))
    _ = ranger.send(Server.reports.withdraw(id))
    expect ranger.send(Server.people.writers_email(id)) fails e and e.kind is :not_found
  })
}

test "a vandal's water counts until a ranger withdraws it all, which leaves his namesake's report"
    with scenarios, test_tabs {
  play(() => {
    _ = set_up_namesakes(set_up_busy_trail())
    (ann, office) = (looking_ahead(northbound), invited("rae", :ranger).0.open_tab("/people"))
    office.click("Change sam1@example.com")
    office.click("Disable")
    ann.reload()
    expect ann.texts(css("dd.longest")) == ["27.5 mi"]

    for answer in ["Cancel", "Withdraw all"] {
      office.click("Change sam1@example.com")
      office.click("Withdraw all their reports")
      expect office.is_visible("Withdraw 2 reports?")
      office.click(answer)
    }

    expect office.is_visible("2 reports are withdrawn.")
    expect becomes_true(5s, () => ann.texts(css("dd.longest")) == ["47.1 mi"])
    expect ann.is_visible("mile 30.0")

    office.click("Change sam1@example.com")
    office.click("Withdraw all their reports")
    expect office.is_visible("Sam (sam1@example.com) has no standing reports.")
    office.click("Change sam1@example.com")
    office.click("Enable")
    own_list = signed_in("sam1").open_tab("/reports?writers=mine")
    expect own_list.texts(css(".headline .badge"))
      == ["A ranger withdrew this", "A ranger withdrew this"]
  })
}

test "a hiker can't withdraw all of anyone's reports" with scenarios {
  play(() => {
    ((vandal, id), ann) = (set_up_namesakes(set_up_busy_trail()), joined("ann"))
    before = ann.send(Server.reports.log(:everyone, ""))
    for hiker in [ann, vandal] {
      expect hiker.send(Server.reports.withdraw_all(id)) fails e and e.kind is :forbidden
      expect hiker.send(Server.reports.count_standing(id)) fails e and e.kind is :forbidden
    }

    expect ann.send(Server.reports.log(:everyone, "")) == before
  })
}

test "two rangers who act at once withdraw each report once, and leave what its writer withdrew"
    with scenarios {
  play(() => {
    rangers = [set_up_busy_trail(), invited("rae", :ranger).0]
    (vandal, id) = set_up_namesakes(rangers[0])
    _ = vandal.send(Server.reports.withdraw(post_report(vandal, :fallen_tree(3))))
    simulate(only: [], () => {
      counts = tasks.map_index(2, i => rangers[i].send(Server.reports.withdraw_all(id)))
      expect counts.sorted() == [0, 2]
    })

    own_list = vandal.send(Server.reports.log(:mine, "")).reports
    expect own_list.map(it => it.withdrawal) == [:by_writer, :by_ranger, :by_ranger]
  })
}
