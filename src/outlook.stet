// All that's ahead of a hiker, from their saved position.
import server/backend { Now, User }
import ../share/walks { Walk }
import ./access
import ./carries { Carry }
import ./conditions
import ./itinerary { Day }
import ./state { State }
import ./trail

pub data Outlook { days: List<Day>, carries: List<Carry> }

// This is none until the hiker has saved a position.
export query mine(user: User, db: State, now: Now) -> Outlook? {
  saved = (try access.own_position(db, user)).walk
  (described, calendar) = (trail.saved(db), trail.calendar(db, now))

  // Rangers can't see positions, so they may have shortened the trail under one.
  walk = Walk { ..saved, mile: min(saved.mile, described.length) }
  springs = conditions.of_listed(db, user, calendar)
  Outlook {
    days: itinerary.days(walk, described.length, springs, itinerary.notices(db, user, calendar)),
    carries: carries.ahead(walk, described, springs),
  }
}
