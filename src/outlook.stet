// All that's ahead of a hiker, from their saved position.
import server/backend { Now, User }
import ../share/carries
import ../share/miles { Mile, Span }
import ../share/surveys { Strip, Survey }
import ../share/walks { Walk }
import ../share/water { Calendar }
import ./access
import ./conditions { Condition }
import ./itinerary { Day, Note, Notices }
import ./rulings
import ./state { State }
import ./strips
import ./trail

part proofs/outlook

// `later` has the water that ends the last carry, if that's past the coming days. The rest is for
// a screen that loses its signal: `farther` has the notes of `kept`'s springs past those days.
pub data Outlook {
  days: List<Day>,
  later: List<Note>,
  strip: Strip,
  walk: Walk,
  kept: Survey,
  farther: List<Note>,
}

// This is none until the hiker has saved a position.
export query mine(user: User, db: State, now: Now) -> Outlook? {
  claim if access.own_position(db, user) is none { succeeds and result is none }
  claim if access.own_position(db, user)?.walk is some(walk) and db.trail?.length is some(length) {
    succeeds
      and result is some(outlook)
      and is_right(
        outlook,
        Walk { ..walk, mile: min(walk.mile, length) },
        db,
        trail.calendar(db, now),
      )
  }

  // The harm: no dry stretch is ever cut short by water that nobody vouches for, or that's closed.
  claim if succeeds and result is some(outlook) {
    strips.counts_on_sure_water(outlook.strip, db, trail.calendar(db, now))
  }

  // That holds on any later day too, for the water that a screen with no signal would count on.
  claim if succeeds and result is some(outlook) {
    db.trail?.length == outlook.kept.trail.length
      and outlook.walk.mile <= outlook.kept.trail.length
      and outlook.strip.survey().calendar == trail.calendar(db, now)
      and strips.stays_true(outlook.kept, db, trail.calendar(db, now))
  }

  // Nor is a hiker told to count on a spring without its note, which has the warnings about it.
  claim if succeeds and result is some(outlook) {
    every carry in outlook.strip.carries {
      if carry.to.landmark is :spring(_) { outlook.notes_water_at(carry.to.mile) }
    }
  }

  // Nor do they walk into an uncleared tree or closure with no warning, however stale it is.
  claim if succeeds and result is some(outlook) {
    itinerary.warns_of_the_uncleared(
      outlook.days,
      outlook.walk.coming(outlook.kept.trail.length),
      db,
    )
  }

  // Nor does a day that walks closed trail read as clear.
  claim if succeeds and result is some(outlook) {
    itinerary.warns_on_each_closed_day(outlook.days, db)
  }

  saved = (try access.own_position(db, user)).walk
  (described, calendar) = (trail.saved(db), trail.calendar(db, now))

  // Rangers can't see positions, so they may have shortened the trail under one.
  walk = Walk { ..saved, mile: min(saved.mile, described.length) }
  closed = rulings.closures(db)
  springs = conditions.of_listed(db, user, calendar, closed)
  notices = itinerary.notices_in(db, user, calendar, walk.coming(described.length))
  survey = strips.survey(described, calendar, springs, closed)
  strip = survey.ahead(walk)
  last_stop = strip.carries.last()?.to.mile else walk.mile
  kept = survey.to_keep(walk, last_stop)
  days = itinerary.days(walk, described.length, springs, notices)
  later = itinerary.later_water(walk, last_stop, springs)
  farther = itinerary.farther_springs(walk, kept.span, springs)

  proof the_drawing_is_true(strip, kept, survey, springs, db)
  proof the_days_have_every_warning(days, strip, walk, survey, springs, notices, db)
  Outlook { days, later, strip, walk, kept, farther }
}

// Whether `outlook` is what the saved springs and reports call for, on this walk.
spec fn is_right(outlook: Outlook, walk: Walk, db: State, calendar: Calendar) -> Bool {
  described = db.trail else return false
  any springs: List<Condition> {
    conditions.are_all_judged(springs, db, calendar)
      and carries.are_ahead(
        outlook.strip.carries,
        walk,
        strips.ends_of(described),
        springs.map(strips.pin_for),
      )
      and outlook.strip.direction == walk.direction
      and surveys.covers_the_days(outlook.strip.span(), walk, described.length)
      and strips.has_pins_for(outlook.strip, springs)
      and strips.has_the_closures(outlook.strip, db)
      and any notices: Notices {
        itinerary.are_the_notices(notices, walk.coming(described.length), db, calendar)
          and itinerary.is_itinerary(outlook.days, walk, described.length, springs, notices)
          and every note in outlook.later {
            note.is_about_one_of(springs) and itinerary.is_right(note, walk)
          }
      }
  }
}

spec fn Outlook.notes_water_at(self, mile: Mile) -> Bool {
  (any note in @later { note.is_water_at(mile) }) or any day in @days {
    any note in day.notes { note.is_water_at(mile) }
  }
}
