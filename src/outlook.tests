import tasks
import test_tabs { BrowserTab, css }
import time
import server/scenarios
import ../share/miles { Span }
import ./boards { looking_ahead, set_up_busy_trail, set_up_open_trail }
import ./main { play }
import ./positions { northbound, set_walk }
import ./reports { post_report }
import ./state { Finding, Position, Report, sample_state }
import ./trail { change_trail, juniper_crest }

with scenarios

fn notes_of_day(tab: BrowserTab, day: Int) -> List<Text> {
  (names, distances) =
    (tab.texts(css("#day-{day} .headline strong")), tab.texts(css("#day-{day} .distance")))
  List.filled_by(names.size, i => "{names[i]} {distances[i]}")
}

test "going north, the notes come day by day in walking order" with test_tabs {
  play(() => {
    _ = set_up_busy_trail()
    tab = looking_ahead(northbound)
    expect tab.texts(css(".day h3"))
      == ["Day 1 mile 20.0 to 32.5", "Day 2 mile 32.5 to 45.0", "Day 3 mile 45.0 to 57.5"]
    expect notes_of_day(tab, 1)
      == ["Willow Seep in 4.2 mi", "Fallen tree in 7.0 mi", "Coyote Tank in 12.5 mi"]
    expect notes_of_day(tab, 2)
      == ["Trail closed in 16.0 mi", "Cold Creek in 18.0 mi", "Tip in 19.0 mi"]
    expect notes_of_day(tab, 3) == ["Lost Spring in 31.7 mi"]
    expect tab.texts(css("#day-1 .headline .muted")) == ["mile 24.2", "mile 27.0", "mile 32.5"]
    expect tab.texts(css(".day .spring-status")) == ["Flowing", "Dry", "Flowing", "Unknown"]
    expect tab.count(css(".day .danger")) == 1 and tab.has_text(css("#day-2"), "In a closure")
  })
}

test "going south, the notes come in walking order, and the days stop at the trail's end"
    with test_tabs {
  play(() => {
    _ = set_up_busy_trail()
    tab = looking_ahead(Walk { mile: 45, direction: :southbound, pace: 30, days: 5 })
    expect tab.texts(css(".day h3")) == ["Day 1 mile 45.0 to 15.0", "Day 2 mile 15.0 to 0.0"]
    expect notes_of_day(tab, 1) == [
      "Trail closed in 4.5 mi",
      "Tip in 6.0 mi",
      "Cold Creek in 7.0 mi",
      "Coyote Tank in 12.5 mi",
      "Fallen tree in 18.0 mi",
      "Willow Seep in 20.8 mi",
    ]
    expect notes_of_day(tab, 2) == ["Bear Spring in 36.6 mi"]
  })
}

test "a hiker moves up to a day's end, and still sees the closure that they're in" with test_tabs {
  play(() => {
    _ = set_up_busy_trail()
    tab = looking_ahead(Walk { ..northbound, pace: 10 })
    tab.click("I'm here, at mile 40.0")
    expect tab.is_visible("North from mile 40.0")
    expect notes_of_day(tab, 1) == ["Trail closed here"]
    expect tab.has_text(css("#day-3"), "There are no springs or reports on this day's walk.")
  })
}

test "a hiker who is past the end of a shortened trail starts from that end" with test_tabs {
  play(() => {
    ranger = set_up_busy_trail()
    tab = looking_ahead(Walk { mile: 110, direction: :southbound, pace: 10, days: 1 })
    change_trail(ranger, trail.Details { ..juniper_crest, length: 80 })
    tab.reload()
    expect notes_of_day(tab, 1) == ["Pipe Spring in 8.7 mi"]
    expect tab.is_visible("The trail now ends at mile 80.0, so these distances are from there.")
  })
}

test "a hiker is told if a spring's report will be stale by the day that they reach it"
    with test_tabs {
  play(() => {
    _ = set_up_busy_trail()

    // Cold Creek is 18 miles away, and this is its report's last fresh day.
    pace: walks.Pace = each(17.9, 18)
    tab = looking_ahead(Walk { ..northbound, pace })
    expect tab.count(css(".expiring")) == (if pace < 18 { 1 } else { 0 })
  })
}

test "no screen breaks under random clicks and typing" with test_tabs {
  set_time_limit(2m)
  play(() => {
    ranger = set_up_busy_trail()
    set_walk(ranger, northbound)
    ranger.open_tab(each("/", "/springs", "/obstacles", "/reports", "/reports/new"))
      .run_random_steps(40)
  })
}

test "the water that ends the last stretch has its warnings, even if it's past the coming days"
    with test_tabs {
  play(() => {
    _ = set_up_open_trail()

    // Cold Creek is 13 miles from each, and this is its report's last fresh day.
    tab = looking_ahead(
      each(
        Walk { mile: 25, direction: :northbound, pace: 10, days: 1 },
        Walk { mile: 51, direction: :southbound, pace: 10, days: 1 },
      )
    )
    expect tab.texts(css("#next-water dd")) == ["13.0 mi", "Cold Creek, at mile 38.0"]
    expect tab.count(css(".expiring")) == 1
  })
}

test "a change of time zone doesn't make this morning's reports stale" with test_tabs {
  play(() => {
    // It's 23:00 on the day before there.
    change_trail(set_up_busy_trail(), trail.Details {
      ..juniper_crest,
      time_zone: "Pacific/Honolulu",
    })

    tab = looking_ahead(northbound)
    expect notes_of_day(tab, 2)
      == ["Trail closed in 16.0 mi", "Cold Creek in 18.0 mi", "Tip in 19.0 mi"]
    expect not tab.has_text(css("#day-2"), "Stale")
  })
}

test "a tip follows a closure that begins at its mile" with test_tabs {
  play(() => {
    _ = post_report(set_up_busy_trail(), :tip(36), remark: "The road has shade")
    expect notes_of_day(looking_ahead(northbound), 2)[..2]
      == ["Trail closed in 16.0 mi", "Tip in 16.0 mi"]
  })
}

// ## Years of reports

// Adds 10,000 reports that were seen 8 to 1,007 days ago, and draws both screens in 500 KB.
fn look_past_old_reports(finding: Finding, withdrawn_by: Text?) {
  var db = sample_state()
  (ann, today) = (backend.fake_user("ann"), time.date(Moment.epoch()))
  db.set_position(ann, Position { walk: northbound, saved_on: today })
  for i in 0..10_000 {
    seen_on = today.plus_days(-8 - i % 1_000) else panic("too long ago")
    db.reports.insert("{i}", Report {
      writer_id: "bo",
      is_from_ranger: false,
      finding,
      seen_on,
      remark: "Old news",
      withdrawn_by,
    })
  }

  tasks.isolated(limits: tasks.Limits { memory: 500_000 }, () => {
    expect mine(ann, db, Moment.epoch())?.days.sum(day => day.notes.size) == 1
    expect strips.whole_trail(ann, db, Moment.epoch()).survey().pins.size == 1
  })
}

test "stale tips don't use up an outlook's memory" { look_past_old_reports(:tip(21), none) }

test "reports that have been overtaken or withdrawn don't use up an outlook's memory" {
  finding: Finding =
    each(:water("seep", :flowing), :fallen_tree(21), :closure(Span.at(21)), :tip(21))
  look_past_old_reports(finding, withdrawn_by: "bo")
  if finding is :water(_, _) | :tip(_) { look_past_old_reports(finding, withdrawn_by: none) }
}
