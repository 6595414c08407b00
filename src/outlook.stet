// All that's ahead of a hiker, from their saved position.
import server/backend { Now, User }
import ../share/miles { Mile, Span }
import ../share/walks { Walk }
import ./access
import ./carries { Carry }
import ./conditions
import ./itinerary { Day }
import ./state { State }
import ./strips { Strip }
import ./trail

pub data Outlook { days: List<Day>, strip: Strip }

// This is none until the hiker has saved a position.
export query mine(user: User, db: State, now: Now) -> Outlook? {
  saved = (try access.own_position(db, user)).walk
  (described, calendar) = (trail.saved(db), trail.calendar(db, now))

  // Rangers can't see positions, so they may have shortened the trail under one.
  walk = Walk { ..saved, mile: min(saved.mile, described.length) }
  springs = conditions.of_listed(db, user, calendar)
  posted = itinerary.notices(db, user, calendar)
  carried = carries.ahead(walk, described, springs)
  Outlook {
    days: itinerary.days(walk, described.length, springs, posted),
    strip: Strip(
      span_to_draw(walk, described.length, carried),
      walk.direction,
      carried,
      springs,
      posted,
    ),
  }
}

// The drawing goes on to the end of the last carry, unless that would squeeze the coming days into
// less than half of it.
fn span_to_draw(walk: Walk, length: Mile, carried: [Carry]) -> Span {
  to_water = Span.between(walk.mile, carried.last()?.to.mile else walk.mile)
  widest = Span.between(walk.mile, walk.mile_after(2 * walk.days, length))
  if to_water.length() <= widest.length() { to_water } else { widest }
}
