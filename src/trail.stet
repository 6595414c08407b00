// The trail itself: its name, its ends, and how long a report stays fresh on it.
import calls { Edit }
import time { Date }
import tzdata
import server/backend { Now, User }
import ../share/miles { Mile }
import ../share/water { Calendar, FreshDays }
import ./access
import ./state { PlaceName, State, Trail, TrailLength }

pub data Details {
  name: PlaceName,
  south_end: PlaceName,
  north_end: PlaceName,
  length: TrailLength,
  fresh_days: FreshDays = 7,
  time_zone: Text?,
}

pub fn Details.new(trail: Trail) -> Details {
  Trail { name, south_end, north_end, length, fresh_days, time_zone } = trail
  Details { name, south_end, north_end, length, fresh_days, time_zone }
}

pub fn saved(db: State) -> Trail {
  db.trail else fail calls.not_found("The rangers haven't set up the trail yet.")
}

pub fn calendar(db: State, now: Moment) -> Calendar {
  claim if db.trail is some(described) {
    succeeds
      and result.today == described.date_at(now)
      and result.fresh_days == described.fresh_days
  } else {
    fails
  }

  trail = saved(db)
  Calendar { today: trail.date_at(now), fresh_days: trail.fresh_days }
}

// `field` is the form's field that the mile was typed in.
pub fn check_has_mile(db: State, mile: Mile, field: Str) {
  length = saved(db).length
  if mile > length {
    fail calls.invalid("The trail ends at mile {length}.", field: field)
  }
}

export query details(_user: User, db: State) -> Details? { db.trail.map(trail => Details(trail)) }

export query today(_user: User, db: State, now: Now) -> Date { calendar(db, now).today }

// The same for the layout, which is drawn even before there's a trail.
export query today_if_set_up(_user: User, db: State, now: Now) -> Date? { db.trail?.date_at(now) }

export query time_zones(user: User) -> List<Text> {
  access.check_ranger(user)
  tzdata.names()
}

// The form begins from none for a new trail, so two rangers can't set it up over each other.
export mutation describe(user: User, edit db: State, change: Edit<Details?>) -> Details? {
  claim if succeeds {
    change.over((old db).trail.map(trail => Details(trail))) == result
      and db.trail.map(trail => Details(trail)) == result
  }

  access.check_ranger(user)
  typed = change.over(db.trail.map(trail => Details(trail)))
    else fail calls.invalid("Fill in the trail's details.")
  if typed.length < db.farthest_mile() {
    fail calls.invalid("The board has notes as far as mile {db.farthest_mile()}.", field: "length")
  }

  db.trail = to_trail(typed)
  typed
}

fn to_trail(typed: Details) -> Trail {
  Details { name, south_end, north_end, length, fresh_days, .. } = typed
  time_zone = typed.time_zone else ""
  if typed.time_zone is none or tzdata.load(time_zone) is none {
    fail calls.invalid("Choose a time zone from the list.", field: "time_zone")
  }

  Trail { name, south_end, north_end, length, fresh_days, time_zone }
}
