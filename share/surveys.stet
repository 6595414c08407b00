// What's known of a piece of the trail, and the strips that are drawn from that.
import format { Flat }
import time { Date }
import ./carries { Carry, Ends, Stop }
import ./miles { Mile, Span }
import ./pins { Pin }
import ./walks { Direction, Walk }
import ./water { Calendar }

// This has each spring that's in `span`, and the part of each closure that is.
pub data Survey {
  calendar: Calendar,
  trail: Ends,
  span: Span,
  pins: List<Pin>,
  closures: List<Span>,
}

// A survey with the carries that are drawn over it. The last may run on past its span.
//
// `Flat` sends the survey's fields as the strip's own, which is how a tab that has been open since
// an earlier release reads them.
pub data Strip { flat_survey: Flat<Survey>, direction: Direction, carries: List<Carry> }

pub fn Strip.survey(self) -> read Survey { @flat_survey.value }
pub fn Strip.span(self) -> Span { @survey().span }

// Whether this has just what `whole` does in its span.
pub spec fn Survey.is_part_of(self, whole: Survey) -> Bool {
  @calendar == whole.calendar
    and @trail == whole.trail
    and (every pin in @pins { @span.has(pin.mile) and whole.pins.has(pin) })
    and (every pin in whole.pins {
      if @span.has(pin.mile) { @pins.has(pin) }
    })
    and (every part in @closures {
      any it in whole.closures { it.overlap(@span) == part }
    })
    and every it in whole.closures {
      if it.overlap(@span) is some(part) { @closures.has(part) }
    }
}

fn Survey.within(self, span: Span) -> Survey {
  claim result.span == span and result.is_part_of(self)

  Survey {
    calendar: @calendar,
    trail: @trail,
    span,
    pins: @pins.filter(pin => span.has(pin.mile)),
    closures: @closures.filter_map(closure => closure.overlap(span)),
  }
}

pub fn Survey.end_to_end(self) -> Strip {
  claim result.survey().is_part_of(self)
    and result.span() == Span { south: 0, north: @trail.length }
  claim carries.are_end_to_end(result.carries, @trail, @pins)

  @within(Span.between(0, @trail.length)).draw(:northbound, carries.end_to_end(@trail, @pins))
}

pub spec fn covers_the_days(drawn: Span, walk: Walk, length: Mile) -> Bool {
  reach = walk.pace * walk.days
  match walk.direction {
    :northbound => drawn.south == walk.mile and drawn.north >= min(walk.mile + reach, length)
    :southbound => drawn.north == walk.mile and drawn.south <= max(walk.mile - reach, 0)
  }
}

pub fn Survey.ahead(self, walk: Walk) -> Strip {
  claim result.survey().is_part_of(self) and result.direction == walk.direction
  claim if walk.mile <= @trail.length {
    carries.are_ahead(result.carries, walk, @trail, @pins)
      and covers_the_days(result.span(), walk, @trail.length)
  }

  carried = carries.ahead(walk, @trail, @pins)
  last_stop = carried.last()?.to.mile else walk.mile
  @within(span_to_draw(walk, @trail.length, last_stop)).draw(walk.direction, carried)
}

fn Survey.draw(take self, direction: Direction, take carried: List<Carry>) -> Strip {
  Strip { flat_survey: Flat(self), direction, carries: carried }
}

// The drawing goes on to the end of the last carry, unless that would squeeze the coming days into
// less than half of it.
fn span_to_draw(walk: Walk, length: Mile, last_stop: Mile) -> Span {
  to_water = Span.between(walk.mile, last_stop)
  widest = widest_drawing(walk, length)
  if to_water.length() <= widest.length() { to_water } else { widest }
}

fn widest_drawing(walk: Walk, length: Mile) -> Span {
  Span.between(walk.mile, walk.mile_after(2 * walk.days, length))
}

// ## On a later day

// What a hiker's screen keeps for days with no signal. It reaches to the end of their last carry,
// and as far as any day's drawing could.
pub fn Survey.to_keep(self, walk: Walk, last_stop: Mile) -> Survey {
  claim result.is_part_of(self) and result.span.has(walk.mile) and result.span.has(last_stop)

  Span { south, north } = widest_drawing(walk, @trail.length)
  @within(Span { south: min(south, last_stop), north: max(north, last_stop) })
}

// The survey as it would be on `day` if nobody had posted since. An earlier day counts as its own.
fn Survey.on(self, day: Date) -> Survey {
  claim result.trail == @trail and every pin in result.pins {
    if pin.is_dependable() { @has_water_on(day, pin.mile) }
  }

  calendar = Calendar { ..@calendar, today: max(@calendar.today, day) }
  Survey { ..self, calendar, pins: @pins.map(pin => pin.judged_by(calendar)) }
}

// Whether a spring here is in no closure, and has a report of water that's fresh on `day`.
pub spec fn Survey.has_water_on(self, day: Date, mile: Mile) -> Bool {
  today = max(@calendar.today, day)
  any pin in @pins {
    pin.mile == mile
      and not pin.is_in_closure
      and pin.latest is some(seen)
      and seen.flow is :flowing
      and 0 <= today.day_number() - seen.day.day_number() <= @calendar.fresh_days
  }
}

pub fn Survey.end_to_end_on(self, day: Date) -> Strip {
  claim every carry in result.carries {
    if carry.to.landmark is :spring(_) {
      @has_water_on(day, carry.to.mile)
    } else {
      carry.to.mile == @trail.length
    }
  }

  @on(day).end_to_end()
}

// The hiker's strip on `day`. A stretch that leaves the survey is only measured as far as its edge.
// It's then over half of the widest drawing, and so is still the longest.
pub fn Survey.ahead_on(self, walk: Walk, day: Date) -> Strip {
  // The harm: however long it's been, no stretch is cut short by stale or closed water.
  claim walk.mile > @trail.length or every carry in result.carries {
    match carry.to.landmark {
      :spring(_) => @has_water_on(day, carry.to.mile)
      :end_of_news => carry.to.mile == @span.south or carry.to.mile == @span.north
      else => carry.to.mile == 0 or carry.to.mile == @trail.length
    }
  }

  strip = @on(day).ahead(walk)
  Strip { ..strip, carries: strip.carries.map(carry => as_far_as_heard(carry, @span)) }
}

fn as_far_as_heard(carry: Carry, heard: Span) -> Carry {
  if heard.has(carry.to.mile) { return carry }
  mile = if carry.to.mile > heard.north { heard.north } else { heard.south }
  Carry {
    ..carry,
    to: Stop { mile, landmark: :end_of_news },
    length: Span.between(carry.from.mile, mile).length(),
  }
}
