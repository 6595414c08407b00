// The lemmas that the claims about an outlook rest on.
part of outlook

proof fn the_drawing_is_true(
  strip: Strip,
  kept: Survey,
  whole: Survey,
  springs: [Condition],
  db: State,
) {
  require strips.is_survey_of(whole, springs) and rulings.are_the_closures(whole.closures, db)
  require conditions.are_all_judged(springs, db, whole.calendar)
  require strip.survey().is_part_of(whole) and kept.is_part_of(whole)

  claim strips.has_pins_for(strip, springs) and strips.has_the_closures(strip, db)
  claim strips.stays_true(kept, db, whole.calendar)
  claim every pin in whole.pins {
    if pin.is_dependable() {
      conditions.is_vouched_for(pin.mile, db, whole.calendar)
        and not rulings.is_closed_at(pin.mile, db)
    }
  }

  // The prover can do without these, but they show where each claim comes from.
  strips.strip_is_drawn_rightly(strip, whole, springs, db)
  strips.pins_are_true(whole, springs, db)
  strips.a_part_stays_true(kept, whole, db)
}

proof fn the_days_have_every_warning(
  days: [Day],
  strip: Strip,
  walk: Walk,
  whole: Survey,
  springs: [Condition],
  notices: Notices,
  db: State,
) {
  spec length = whole.trail.length

  require walk.mile <= length and strips.is_survey_of(whole, springs)
  require carries.are_ahead(strip.carries, walk, whole.trail, whole.pins)
  require itinerary.are_the_notices(notices, walk.coming(length), db, whole.calendar)
  require itinerary.is_itinerary(days, walk, length, springs, notices)

  claim itinerary.warns_of_the_uncleared(days, walk.coming(length), db)
  claim itinerary.warns_on_each_closed_day(days, db)

  // The water that ends a stretch has a note on some day, unless it's the last and is past them.
  claim every i, carry in strip.carries {
    if carry.to.landmark is :spring(_) {
      (any it in springs {
        it.is_dependable() and it.spring.details.mile == carry.to.mile
      })
        and if walk.distance_to(carry.to.mile) > walk.pace * walk.days {
          i == strip.carries.size - 1
        } else {
          any day in days {
            any note in day.notes { note.is_water_at(carry.to.mile) }
          }
        }
    }
  }

  itinerary.the_uncleared_have_notes(days, walk, length, springs, notices, db, whole.calendar)
  itinerary.closed_days_say_so(days, walk, length, springs, notices, db, whole.calendar)
  prove every carry in strip.carries {
    if carry.to.landmark is :spring(_) {
      any it in springs {
        it.is_dependable() and it.spring.details.mile == carry.to.mile
      }
    }
  }

  prove every i, carry in strip.carries {
    carry.to.mile <= length
      and walk.distance_to(carry.to.mile) >= 0
      and (i == strip.carries.size - 1 or walk.distance_to(carry.to.mile) < walk.pace * walk.days)
  }

  prove every it in springs {
    mile = it.spring.details.mile
    if it.is_dependable()
        and mile <= length
        and 0 <= walk.distance_to(mile) <= walk.pace * walk.days {
      any day in days {
        any note in day.notes { note.is_water_at(mile) }
      }
    }
  } by {
    itinerary.water_in_reach_has_a_note(days, walk, length, springs, notices, it)
  }
}
