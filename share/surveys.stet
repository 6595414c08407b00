// What's known of a piece of the trail, and the strips that are drawn from that.
import time { Date }
import ./carries { Carry, Ends, Stop }
import ./miles { Mile, Span }
import ./pins { Pin }
import ./walks { Direction, Walk }
import ./water { Calendar }

// This has each spring that's in `span`, and the part of each closure that is.
pub data Survey {
  calendar: Calendar,
  trail: Ends,
  span: Span,
  pins: List<Pin>,
  closures: List<Span>,
}

// A piece of the trail with all that's drawn on it. The last carry may run on past `span`.
pub data Strip {
  calendar: Calendar,
  trail: Ends,
  span: Span,
  direction: Direction,
  carries: List<Carry>,
  pins: List<Pin>,
  closures: List<Span>,
}

pub fn Survey.within(self, span: Span) -> Survey {
  Survey {
    calendar: @calendar,
    trail: @trail,
    span,
    pins: @pins.filter(pin => span.has(pin.mile)),
    closures: @closures.filter_map(closure => closure.overlap(span)),
  }
}

pub fn Survey.end_to_end(self) -> Strip {
  @within(Span.between(0, @trail.length)).draw(:northbound, carries.end_to_end(@trail, @pins))
}

pub fn Survey.ahead(self, walk: Walk) -> Strip {
  carried = carries.ahead(walk, @trail, @pins)
  last_stop = carried.last()?.to.mile else walk.mile
  @within(span_to_draw(walk, @trail.length, last_stop)).draw(walk.direction, carried)
}

fn Survey.draw(self, direction: Direction, take carried: List<Carry>) -> Strip {
  Strip {
    calendar: @calendar,
    trail: @trail,
    span: @span,
    direction,
    carries: carried,
    pins: @pins,
    closures: @closures,
  }
}

// The drawing goes on to the end of the last carry, unless that would squeeze the coming days into
// less than half of it.
fn span_to_draw(walk: Walk, length: Mile, last_stop: Mile) -> Span {
  to_water = Span.between(walk.mile, last_stop)
  widest = widest_drawing(walk, length)
  if to_water.length() <= widest.length() { to_water } else { widest }
}

fn widest_drawing(walk: Walk, length: Mile) -> Span {
  Span.between(walk.mile, walk.mile_after(2 * walk.days, length))
}

// ## On a later day

// What a hiker's screen keeps for days with no signal. It reaches to the end of their last carry,
// and as far as any day's drawing could.
pub fn Survey.to_keep(self, walk: Walk, last_stop: Mile) -> Survey {
  Span { south, north } = widest_drawing(walk, @trail.length)
  @within(Span { south: min(south, last_stop), north: max(north, last_stop) })
}

// The survey as it would be on `day` if nobody had posted since. An earlier day counts as its own.
pub fn Survey.on(self, day: Date) -> Survey {
  calendar = Calendar { ..@calendar, today: max(@calendar.today, day) }
  Survey { ..self, calendar, pins: @pins.map(pin => pin.judged_by(calendar)) }
}

// The hiker's strip on `day`. A stretch that leaves the survey is only measured as far as its edge.
// It's then over half of the widest drawing, and so is still the longest.
pub fn Survey.ahead_on(self, walk: Walk, day: Date) -> Strip {
  strip = @on(day).ahead(walk)
  Strip { ..strip, carries: strip.carries.map(carry => as_far_as_heard(carry, @span)) }
}

fn as_far_as_heard(carry: Carry, heard: Span) -> Carry {
  if heard.has(carry.to.mile) { return carry }
  mile = if carry.to.mile > heard.north { heard.north } else { heard.south }
  Carry {
    ..carry,
    to: Stop { mile, landmark: :end_of_news },
    length: Span.between(carry.from.mile, mile).length(),
  }
}
