import calls { Edit, Seen }
import test_tabs { css }
import server/scenarios { TestClient, becomes_true, wait }
import ../share/water { Flow }
import ./account { joined }
import ./main { play }
import ./people { invited }
import ./reports { post_report }
import ./springs { add_spring, unlist }
import ./trail { change_trail, juniper_crest, set_up_trail }

with scenarios

fn status_of(reader: TestClient, id: Str) -> Status {
  reader.send(Server.conditions.one(id)).status
}

test "an old sighting that's posted late doesn't outrank a newer one, until that's withdrawn" {
  play(() => {
    ranger = set_up_trail()
    seep = add_spring(ranger, "Willow Seep", 20)
    newer = post_report(ranger, :water(seep, :dry), days_ago: 1)
    _ = post_report(ranger, :water(seep, :flowing), days_ago: 3)
    expect status_of(ranger, seep) is :dry
    _ = ranger.send(Server.reports.withdraw(newer))
    expect status_of(ranger, seep) is :flowing
  })
}

test "if one day's reports disagree, the dry one decides and is the one shown" {
  play(() => {
    ranger = set_up_trail()
    seep = add_spring(ranger, "Willow Seep", 20)
    for flow in [Flow.flowing, Flow.dry, Flow.flowing] {
      _ = post_report(ranger, :water(seep, flow))
    }

    condition = ranger.send(Server.conditions.one(seep))
    expect condition.status is :dry and condition.latest?.finding == :water(seep, :dry)
  })
}

test "a spring turns unknown as time passes, by the rangers' limit" {
  play(() => {
    ranger = set_up_trail()
    seep = add_spring(ranger, "Willow Seep", 20)
    _ = post_report(ranger, :water(seep, :flowing), days_ago: 7)
    expect status_of(ranger, seep) is :flowing
    wait(23h)
    expect status_of(ranger, seep) is :unknown
    change_trail(ranger, trail.Details { ..juniper_crest, fresh_days: 8 })
    expect status_of(ranger, seep) is :flowing
  })
}

test "a spring keeps its reports when it's moved, relisted, or their writer is disabled" {
  play(() => {
    (ranger, (ann, ann_id)) = (set_up_trail(), invited("ann"))
    seep = add_spring(ranger, "Willow Seep", 20)
    _ = post_report(ann, :water(seep, :flowing))
    details = springs.Details { name: "Willow Seep", mile: 20 }
    _ = ranger.send(Server.springs.change(seep, Edit.of(details, springs.Details {
      ..details,
      mile: 21,
    })))

    ranger.send(Server.people.set_disabled(ann_id, true))
    unlist(ranger, seep)
    expect ranger.send(Server.conditions.all()).is_empty()

    unlisted = ranger.send(Server.conditions.one(seep)).spring
    ranger.send(Server.springs.set_listed(Seen.of(unlisted), true))
    relisted = ranger.send(Server.conditions.all())[0]
    expect relisted.status is :flowing and relisted.latest?.span.south == 21
  })
}

test "if a change of time zone puts the latest report in the future, the spring waits for that day" {
  play(() => {
    ranger = set_up_trail()
    seep = add_spring(ranger, "Willow Seep", 20)
    _ = post_report(ranger, :water(seep, :flowing), days_ago: 2)
    _ = post_report(ranger, :water(seep, :dry))

    // It's 23:00 on the day before there. The older report mustn't make the spring dependable.
    change_trail(ranger, trail.Details { ..juniper_crest, time_zone: "Pacific/Honolulu" })
    expect status_of(ranger, seep) is :unknown
    wait(1h)
    expect status_of(ranger, seep) is :dry
  })
}

test "the table shows each spring's status, which a hiker's report changes" with test_tabs {
  play(() => {
    (ranger, ann) = (set_up_trail(), joined("ann"))
    _ = post_report(ann, :water(add_spring(ranger, "Willow Seep", 20), :flowing), days_ago: 8)
    _ = post_report(ann, :water(add_spring(ranger, "Bear Spring", 4.5), :dry), 2, remark: "Dust")
    _ = add_spring(ranger, "Old Well", 100)
    (tab, office) = (ann.open_tab("/springs"), ranger.open_tab("/springs"))
    expect tab.texts(css("tbody .spring-status")) == ["Dry", "Unknown", "Unknown"]
    expect tab.texts(css("tbody tr > :nth-child(2)")) == ["4.5", "20.0", "100.0"]
    expect tab.texts(css("tbody tr > :nth-child(5)")) == ["2 days ago", "8 days ago", "never"]
    expect tab.is_visible("Dust")

    tab.click("Willow Seep")
    expect tab.texts(css(".judgment"))
      == ["Unknown Last seen flowing 8 days ago, which is too long ago to count on."]
    tab.click("Flowing")
    tab.click("Post the report")
    expect tab.texts(css(".judgment")) == ["Flowing Last seen flowing today."]
    expect tab.texts(css(".byline span")) == ["ann, today (Mar 1)", "ann, 8 days ago (Feb 21)"]
    expect becomes_true(
      5s,
      () => office.texts(css("tbody .spring-status")) == ["Dry", "Flowing", "Unknown"],
    )
  })
}
