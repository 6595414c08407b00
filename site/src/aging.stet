// What the server said, as it would be on `day` if nobody had posted since. Nothing here changes
// unless that's later than the day on which it was said.
import time { Date }
import ../../share/surveys { Strip }
import ../../share/water { Calendar, Flow, FreshDays, Sighting }
import ../../src/conditions { Condition }
import ../../src/itinerary { Day, Note }
import ../../src/obstacles { Obstacle }
import ../../src/outlook { Outlook }
import ../../src/positions { Saved }
import ../../src/reports { Posted }

// The day on which the server sent this.
pub fn heard_on(report: Posted?) -> Date? {
  sent = try report
  sent.seen_on.plus_days(sent.days_old)
}

// This isn't the opposite of `is_fresh`. A change of time zone can leave a report dated after
// today, and that one is neither: no spring is judged by it yet, but it isn't marked stale or
// dropped.
pub fn is_stale(report: Posted) -> Bool { report.fresh_days_left < 0 }

pub fn report_on(report: Posted, day: Date) -> Posted {
  spec limit = report.days_old + report.fresh_days_left
  spec age = max(report.days_old, day.day_number() - report.seen_on.day_number())
  claim result.days_old == age and result.fresh_days_left == limit - age
  claim result.is_fresh == (0 <= age <= limit)

  days_old = max(report.days_old, time.days_between(report.seen_on, day))
  fresh_days_left = report.fresh_days_left - (days_old - report.days_old)
  Posted { ..report, days_old, fresh_days_left, is_fresh: days_old >= 0 and fresh_days_left >= 0 }
}

pub fn condition_on(condition: Condition, day: Date) -> Condition {
  claim if condition.latest is some(heard) and report_on(heard, day).is_fresh {
    (result.status is :flowing) == (heard.finding is :water(_, :flowing))
      and result.status is not :unknown
  } else {
    result.status is :unknown
  }

  latest = condition.latest else return Condition { ..condition, status: :unknown }
  aged = report_on(latest, day)
  status = water.judge_by_latest(sighting_in(aged), calendar_of(aged))
  Condition { ..condition, status, latest: aged }
}

fn sighting_in(report: Posted) -> Sighting {
  flow: Flow = if report.finding is :water(_, :flowing) { :flowing } else { :dry }
  Sighting { day: report.seen_on, flow }
}

// The calendar by which the report's age was counted.
fn calendar_of(report: Posted) -> Calendar {
  limit = report.days_old + report.fresh_days_left
  Calendar {
    today: heard_on(report) else panic("the server sent it on some day"),
    fresh_days: FreshDays.of(limit) else panic("the server counted by the trail's limit"),
  }
}

pub fn obstacle_on(obstacle: Obstacle, day: Date) -> Obstacle {
  Obstacle { ..obstacle, deciding: report_on(obstacle.deciding, day) }
}

pub fn position_on(saved: Saved, day: Date) -> Saved {
  Saved { ..saved, days_old: max(saved.days_old, time.days_between(saved.saved_on, day)) }
}

pub fn whole_trail_on(strip: Strip, day: Date) -> Strip {
  claim if day > strip.survey().calendar.today {
    every carry in result.carries {
      if carry.to.landmark is :spring(_) { strip.survey().has_water_on(day, carry.to.mile) }
    }
  }

  if day <= strip.survey().calendar.today { return strip }
  strip.survey().end_to_end_on(day)
}

pub fn outlook_on(heard: Outlook, day: Date) -> Outlook {
  claim if day > heard.strip.survey().calendar.today
      and heard.walk.mile <= heard.kept.trail.length {
    every carry in result.strip.carries {
      if carry.to.landmark is :spring(_) { heard.kept.has_water_on(day, carry.to.mile) }
    }
  }

  if day <= heard.strip.survey().calendar.today { return heard }
  strip = heard.kept.ahead_on(heard.walk, day)
  later = notes_on(heard.farther, day).filter(
    note => note.subject is :spring(it)
      and water.is_dependable(it.status, it.is_in_closure)
      and strip.carries.last()?.to.mile == it.spring.details.mile
  )
  days = heard.days.map(it => Day { ..it, notes: notes_on(it.notes, day) })
  Outlook { ..heard, days, later, strip }
}

fn notes_on(notes: [Note], day: Date) -> List<Note> {
  notes.map(note => note_on(note, day)).filter(note => not has_lapsed(note))
}

fn note_on(note: Note, day: Date) -> Note {
  match note.subject {
    :spring(condition) => Note { ..note, subject: :spring(condition_on(condition, day)) }
    :obstacle(obstacle) => Note { ..note, subject: :obstacle(obstacle_on(obstacle, day)) }
    :tip(report) => Note { ..note, subject: :tip(report_on(report, day)) }
  }
}

fn has_lapsed(note: Note) -> Bool {
  match note.subject {
    :spring(_) => false
    :obstacle(it) => it.is_cleared and is_stale(it.deciding)
    :tip(report) => is_stale(report)
  }
}
