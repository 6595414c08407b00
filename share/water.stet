// Judging a spring by its reports.
import time { Date }

pub type Flow = flowing | dry

pub type Status = flowing | dry | unknown

// Whether a hiker can count on filling up at a spring.
pub fn is_dependable(status: Status, is_in_closure: Bool) -> Bool {
  claim if status is not :flowing or is_in_closure { not result } else { result }

  status is :flowing and not is_in_closure
}

pub type FreshDays = Int where 1 <= it <= 60, "Choose from 1 to 60 days."

// What it takes to tell a fresh report from a stale one.
pub data Calendar { today: Date, fresh_days: FreshDays }

// What one report says of a spring.
pub data Sighting { day: Date, flow: Flow }

// A day that hasn't come isn't fresh, so a wrong clock can't vouch for a spring for years.
pub fn is_fresh(day: Date, today: Date, fresh_days: Int) -> Bool {
  claim result == (day.day_number() <= today.day_number() <= day.day_number() + fresh_days)

  age = Int(today.day_number()) - day.day_number()
  0 <= age <= fresh_days
}

// The sighting for which this is greatest is the latest. We can't tell which of two on one day came
// last, so the dry one does.
pub fn Sighting.recency(self) -> Int {
  2 * Int(@day.day_number()) + (if @flow is :dry { 1 } else { 0 })
}

pub fn judge(sightings: [Sighting], today: Date, fresh_days: Int) -> Status {
  // It's flowing just when it has been seen flowing lately, and not dry on that day or since.
  claim (result is :flowing) == any seen in sightings {
    is_fresh(seen.day, today, fresh_days)
      and is_on_last_day(seen, sightings)
      and every other in sightings {
        if other.day.day_number() == seen.day.day_number() { other.flow is :flowing }
      }
  }

  claim (result is :dry) == any seen in sightings {
    is_fresh(seen.day, today, fresh_days) and is_on_last_day(seen, sightings) and seen.flow is :dry
  }

  // Nobody is told to count on a spring, or to skip one, on old news.
  claim if every seen in sightings { not is_fresh(seen.day, today, fresh_days) } {
    result is :unknown
  }

  latest = sightings.max_by(seen => seen.recency()) else return :unknown
  if not is_fresh(latest.day, today, fresh_days) { return :unknown }
  match latest.flow {
    :flowing => :flowing
    :dry => :dry
  }
}

// Which sighting is the latest doesn't depend on the day, so that one is enough to judge again by.
pub fn judge_by_latest(latest: Sighting?, calendar: Calendar) -> Status {
  if latest is some(seen) { judge([seen], calendar.today, calendar.fresh_days) } else { :unknown }
}

spec fn is_on_last_day(seen: Sighting, sightings: [Sighting]) -> Bool {
  every other in sightings { other.day.day_number() <= seen.day.day_number() }
}
