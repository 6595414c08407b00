const today = Date { year: 2027, month: 3, day: 1 }

// Each report is how many days ago it was seen, and what it says. They stay fresh for a week.
fn judged(reports: [(Int, Flow)]) -> Status {
  sightings = reports.map(((age, flow)) => Sighting {
    day: today.plus_days(-age) else panic("too far"),
    flow,
  })

  judge(sightings, today, 7)
}

test "the latest report decides, in whichever order they come" {
  expect judged([(3, :dry), (1, :flowing), (2, :dry)]) is :flowing
  expect judged([(1, :dry), (2, :flowing), (3, :flowing)]) is :dry
}

test "a report is fresh through its seventh day" {
  expect judged([(each(0, 7), :flowing)]) is :flowing
  expect judged([(8, each(Flow.flowing, Flow.dry))]) is :unknown
}

test "a spring that nobody has reported is unknown" { expect judged([]) is :unknown }

test "if one day's reports disagree, the spring is dry" {
  expect judged([(1, :dry), (1, :flowing)]) is :dry
  expect judged([(1, :flowing), (1, :dry)]) is :dry
}

test "a report from the future makes nothing dependable" {
  expect judged([(each(-1, -9_000), :flowing)]) is :unknown
}
