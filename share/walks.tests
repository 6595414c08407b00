const north = Walk { mile: 50, direction: :northbound, pace: 10, days: 2 }
const south = Walk { ..north, direction: :southbound }

fn met(walk: Walk) -> List<Text> {
  places: [(Text, Mile, Mile)] = [
    ("too far north", 70.1, 70.1),
    ("north camp", 70, 70),
    ("south tree", 40, 40),
    ("south closure", 10, 45),
    ("north tree", 50.1, 50.1),
    ("closure here", 48, 65),
    ("too far south", 29.9, 29.9),
  ]

  things = places.map(((name, a, b)) => Placed { span: Span.between(a, b), item: name })
  walk.in_order(things).map(thing => thing.item)
}

test "things come in walking order, and a closure comes at its nearer end" {
  expect met(north) == ["closure here", "north tree", "north camp"]
  expect met(south) == ["closure here", "south closure", "south tree"]
}

test "what's right at camp belongs to the day that ends there" {
  distances: [Mile] = [0, 10, 10.1, 20]
  expect distances.map(distance => north.day_reaching(distance)) == [1, 1, 2, 2]
}

test "a walk stops at the end of the trail" {
  expect north.mile_after(1, 65) == 60 and north.mile_after(2, 65) == 65
  expect south.mile_after(1, 65) == 40 and south.mile_after(6, 65) == 0
}
