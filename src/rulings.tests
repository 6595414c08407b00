// Compares a hiker's outlook with a plain reading of the rules, on generated histories.
import time
import server/backend
import ./outlook { Outlook }
import ./positions { northbound }
import ./state { FollowUp, Position, Spring, Verdict, sample_state }

// Both closures cover the spring at mile 38.
table Place | finding: Finding {
  tree      | :fallen_tree(27)
  bridge    | :closure(Span { south: 36, north: 40.5 })
  fire      | :closure(Span { south: 38, north: 39 })
}

table Age    | days: Int {
  today      | 0
  yesterday  | 1
  last_fresh | 7
  stale      | 8
}

// The first about each place is its first report, whatever its verdict.
data Said { place: Place, by_ranger: Bool, verdict: Verdict, age: Age, is_withdrawn: Bool }

fn reports_from(history: [Said]) -> List<(Text, Report)> {
  List.filled_by(history.size, i => {
    Said { place, by_ranger, verdict, age, is_withdrawn } = history[i]
    first = history.find_where(it => it.place == place) else i
    (
      "{i.zero_pad(6)}",
      Report {
        writer_id: "bo",
        is_from_ranger: by_ranger,
        finding: place.finding,
        seen_on: time.date(Moment.epoch()).plus_days(-age.days) else panic("too long ago"),
        remark: "Remark {i}",
        withdrawn_by: if is_withdrawn { Text("rae") } else { none },
        follow_up: if i == first {
          none
        } else {
          FollowUp { obstacle_id: first.zero_pad(6), verdict }
        },
      },
    )
  })
}

fn outlook_with(saved: [(Text, Report)]) -> Outlook {
  var db = sample_state()
  (ann, today) = (backend.fake_user("ann"), time.date(Moment.epoch()))
  db.set_position(ann, Position { walk: northbound, saved_on: today })
  db.springs.insert("creek", Spring { name: "Cold Creek", mile: 38, directions: "" })
  db.reports.insert("water", Report {
    writer_id: "bo",
    is_from_ranger: false,
    finding: :water("creek", :flowing),
    seen_on: today,
    remark: "",
  })

  for (id, report) in saved { db.reports.insert(id, report) }
  outlook.mine(ann, db, Moment.epoch()) else panic("Ann has a position")
}

data Shown { remark: Text, first_remark: Text, is_cleared: Bool, is_reported_open: Bool }

fn expected_note(saved: [(Text, Report)], place: Place) -> Shown? {
  standing = saved
    .map(it => it.1)
    .filter(it => it.finding == place.finding and it.withdrawn_by is none)
    .sorted_by(it => (it.seen_on.day_number(), it.is_from_ranger, is_there(it)))
  if not standing.any(is_there) { return none }
  is_guarded = place != :tree and standing.any(it => it.is_from_ranger and is_there(it))
  deciding = try standing.last_where(it => is_there(it) or it.is_from_ranger or not is_guarded)
  if not is_there(deciding) and deciding.seen_on.day_number() < -7 { return none }
  Shown {
    remark: deciding.remark,
    first_remark: standing.first_where(it => it.follow_up is none and it != deciding)?.remark
      else "",
    is_cleared: not is_there(deciding),
    is_reported_open: is_there(deciding) and not is_there(try standing.last()),
  }
}

fn is_there(report: Report) -> Bool {
  report.follow_up is none or report.follow_up?.verdict == Verdict.still_there
}

test "the notes and the stretches are what a plain reading of the rules gives" (
  history: List<Said>,
) {
  saved = reports_from(history)
  ahead = outlook_with(saved)
  var is_creek_closed = false
  for place in Place.all {
    var shown = List<Shown>()
    for note in ahead.days.flat_map(day => day.notes) {
      if note.subject is :obstacle(it) and it.deciding.finding == place.finding {
        shown.push(Shown {
          remark: it.deciding.remark,
          first_remark: it.first_remark,
          is_cleared: it.is_cleared,
          is_reported_open: it.is_reported_open,
        })
      }
    }

    expected = expected_note(saved, place)
    expect shown.size <= 1 and shown.first() == expected
    if place != :tree and expected?.is_cleared == false { is_creek_closed = true }
  }

  expect ahead.strip.carries[0].to.mile == (if is_creek_closed { 120 } else { 38 })
  expect ahead.strip.survey().closures.is_empty() != is_creek_closed
}

test "an outlook is just as if no withdrawn follow-up had been posted" (history: List<Said>) {
  saved = reports_from(history)
  others = saved.filter(((_, report)) => report.follow_up is none or report.withdrawn_by is none)
  expect outlook_with(saved) == outlook_with(others)
}
