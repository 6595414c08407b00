// What's known of a piece of the trail, and the strips that are drawn from that.
import ./carries { Carry, Ends }
import ./miles { Mile, Span }
import ./pins { Pin }
import ./walks { Direction, Walk }

// This has each spring that's in `span`, and the part of each closure that is.
pub data Survey { trail: Ends, span: Span, pins: List<Pin>, closures: List<Span> }

// A piece of the trail with all that's drawn on it. The last carry may run on past `span`.
pub data Strip {
  span: Span,
  direction: Direction,
  carries: List<Carry>,
  pins: List<Pin>,
  closures: List<Span>,
}

pub fn Survey.within(self, span: Span) -> Survey {
  Survey {
    trail: @trail,
    span,
    pins: @pins.filter(pin => span.has(pin.mile)),
    closures: @closures.filter_map(closure => closure.overlap(span)),
  }
}

pub fn Survey.end_to_end(self) -> Strip {
  @within(Span.between(0, @trail.length)).draw(:northbound, carries.end_to_end(@trail, @pins))
}

pub fn Survey.ahead(self, walk: Walk) -> Strip {
  carried = carries.ahead(walk, @trail, @pins)
  last_stop = carried.last()?.to.mile else walk.mile
  @within(span_to_draw(walk, @trail.length, last_stop)).draw(walk.direction, carried)
}

fn Survey.draw(self, direction: Direction, take carried: List<Carry>) -> Strip {
  Strip { span: @span, direction, carries: carried, pins: @pins, closures: @closures }
}

// The drawing goes on to the end of the last carry, unless that would squeeze the coming days into
// less than half of it.
fn span_to_draw(walk: Walk, length: Mile, last_stop: Mile) -> Span {
  to_water = Span.between(walk.mile, last_stop)
  widest = Span.between(walk.mile, walk.mile_after(2 * walk.days, length))
  if to_water.length() <= widest.length() { to_water } else { widest }
}
