// A hiker's own position, direction and daily distance.
import calls { Edit }
import time { Date }
import server/backend { Now, User }
import ../share/walks { Walk }
import ./access
import ./state { Position, State }
import ./trail

pub data Saved { walk: Walk, saved_on: Date, days_old: Int }

export query mine(user: User, db: State, now: Now) -> Saved? {
  Position { walk, saved_on } = try access.own_position(db, user)
  Saved { walk, saved_on, days_old: time.days_between(saved_on, trail.calendar(db, now).today) }
}

// Saving none forgets the position. As this is an Edit, a save that's held up on a weak signal
// can't move the hiker back to where they were.
export mutation save(user: User, edit db: State, now: Now, change: Edit<Walk?>) -> Walk? {
  claim if succeeds { access.own_position(db, user)?.walk == result }
  claim if succeeds {
    change.over(access.own_position(old db, user)?.walk) == result
  }

  typed = change.over(access.own_position(db, user)?.walk)
  if typed is some(walk) {
    trail.check_has_mile(db, walk.mile, field: "mile")
    saved_on = trail.calendar(db, now).today
    db.set_position(user, Position { walk, saved_on })
  } else {
    db.set_position(user, none)
  }

  typed
}
