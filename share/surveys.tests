import ./walks
import ./water { Flow, Sighting }

type NearMile = Mile where it <= 12
type Slow = walks.Pace where it <= 3

// A report is dated tomorrow if the trail's time zone has just been changed.
type Age = Int where -1 <= it <= 9

data Spring { mile: NearMile, latest: (Age, Flow)?, is_in_closure: Bool }

fn day(number: Int) -> Date {
  Date { year: 2027, month: 3, day: 1 }.plus_days(number) else panic("too far")
}

// The whole trail as the server would have it on a day. The ages are those on day 0.
fn surveyed(springs: [Spring], on: Int) -> Survey {
  Survey {
    calendar: Calendar { today: day(on), fresh_days: 7 },
    trail: Ends { south_end: "South", north_end: "North", length: 12 },
    span: Span.between(0, 12),
    pins: springs.map(it => Pin {
      id: "{it.mile}",
      name: "Spring {it.mile}",
      mile: it.mile,
      status: match it.latest {
        some((age, :flowing)) if 0 <= age + on <= 7 => :flowing
        some((age, :dry)) if 0 <= age + on <= 7 => :dry
        else => :unknown
      },
      is_in_closure: it.is_in_closure,
      latest: it.latest.map(((age, flow)) => Sighting { day: day(-age), flow }),
    }),
    closures: springs.filter(it => it.is_in_closure).map(it => Span.at(it.mile)),
  }
}

test "what a screen keeps gives the server's strip for any later day, as far as it reaches" (
  springs: List<Spring>,
  mile: NearMile,
  direction: Direction,
  pace: Slow,
) {
  (walk, heard) = (Walk { mile, direction, pace, days: 2 }, surveyed(springs, 0))
  kept = heard.to_keep(walk, heard.ahead(walk).carries.last()?.to.mile else mile)
  for passed in -2..=9 {
    (aged, truth) =
      (kept.ahead_on(walk, day(passed)), surveyed(springs, max(passed, 0)).ahead(walk))
    if truth.carries.last() is some(real) and not kept.span.has(real.to.mile) {
      last = truth.carries.size - 1
      told = aged.carries[last]
      expect aged == Strip { ..truth, carries: truth.carries[..last] + [told] }
      expect told.from == real.from and told.to.landmark is :end_of_news and told.is_longest
      expect walk.reach() < told.length < real.length
      expect told.unknown_springs <= real.unknown_springs
    } else {
      expect aged == truth
    }
  }
}
