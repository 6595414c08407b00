import ./water { Status }

fn pin(mile: Mile, status: Status, is_in_closure: Bool) -> Pin {
  Pin { id: "{mile}", name: "Spring {mile}", mile, status, is_in_closure, latest: none }
}

const sample_springs = [
  pin(70, :flowing, is_in_closure: false),
  pin(10, :flowing, is_in_closure: false),
  pin(45, :unknown, is_in_closure: false),
  pin(25.5, :flowing, is_in_closure: false),
  pin(25.5, :flowing, is_in_closure: false),
  pin(50, :flowing, is_in_closure: true),
  pin(60, :dry, is_in_closure: false),
]

fn ends(stretches: [Span]) -> Text { stretches.map(it => "{it.south}-{it.north}").join(" ") }

fn walked(mile: Mile, direction: walks.Direction, pace: walks.Pace) -> Text {
  ends(ahead(Walk { mile, direction, pace, days: 2 }, 100, sample_springs))
}

test "only flowing springs outside closures cut the trail" {
  expect ends(within(Span.between(0, 100), sample_springs))
    == "0.0-10.0 10.0-25.5 25.5-70.0 70.0-100.0"
  expect ends(within(Span.between(0, 100), [])) == "0.0-100.0"
}

test "a stretch runs on past the coming days, to water or the end of the trail" {
  expect walked(20, :northbound, 3) == "20.0-25.5 25.5-70.0"
  expect walked(20, :southbound, 6) == "10.0-20.0 0.0-10.0"
}

test "a stretch that begins at the last camp isn't walked in these days" {
  expect walked(20, :southbound, 5) == "10.0-20.0"
}

test "there's nothing left to walk at the end of the trail" {
  expect walked(100, :northbound, 5) == "" and walked(0, :southbound, 5) == ""
}

test "of two that are equally long, the first is the longest" {
  tied = [Span.between(0, 1), Span.between(1, 6), Span.between(6, 11)]
  expect longest(tied) == Span.between(1, 6)
}

type NearMile = Mile where it <= 9

test "two hikers who walk the trail from opposite ends get the same stretches" (
  found: List<(NearMile, Status, Bool)>,
) {
  springs = found.map(((mile, status, is_in_closure)) => pin(mile, status, is_in_closure))
  north = ahead(Walk { mile: 0, direction: :northbound, pace: 3, days: 3 }, 9, springs)
  south = ahead(Walk { mile: 9, direction: :southbound, pace: 3, days: 3 }, 9, springs)
  expect north == south.reversed()
  expect north.sum(stretch => stretch.length().units) == 90
}

test "the stretches between any two springs are the same from either one" (
  found: List<(Mile, Status, Bool)>,
  start: Mile,
  pace: walks.Pace,
  days: walks.DayCount,
) {
  there = Walk { mile: start, direction: :northbound, pace, days }
  back = Walk { ..there, mile: there.mile_after(days, 9_999.9), direction: :southbound }
  springs = (found + [(there.mile, :flowing, false), (back.mile, :flowing, false)]).map(
    ((mile, status, is_in_closure)) => pin(mile, status, is_in_closure)
  )
  north = ahead(there, 9_999.9, springs)

  // If the trail's end stopped them early, the same days take them back past the start.
  south = ahead(back, 9_999.9, springs).filter(stretch => stretch.north > start)
  expect north == south.reversed()
  expect north.sum(stretch => stretch.length().units) == (back.mile - there.mile).units
}
