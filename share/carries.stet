// A carry is a dry stretch as a hiker meets it, with a name for each end.
import ./miles { Mile, Span }
import ./pins { Pin }
import ./stretches
import ./walks { Direction, Walk }

// The names of the trail's ends, and how far apart they are.
pub data Ends { south_end: Text, north_end: Text, length: Mile } where length > 0

pub type Landmark =
  | spring(Text)
  | trail_end(Text)
  | hiker
  | end_of_news  // A screen with no signal has heard of nothing farther, and the stretch runs on.

pub data Stop { mile: Mile, landmark: Landmark }

// `unknown_springs` is how many it passes that may or may not have water.
pub data Carry { from: Stop, to: Stop, length: Mile, is_longest: Bool, unknown_springs: Int }

// Whether these are the carries that the hiker starts in the coming days.
pub spec fn are_ahead(carried: [Carry], walk: Walk, trail: Ends, springs: [Pin]) -> Bool {
  goal: Mile = if walk.direction is :northbound { trail.length } else { 0 }
  end = carried.last()?.to.mile else walk.mile
  go_from(walk.mile, goal, carried, trail, springs)
    and (every carry in carried { walk.distance_to(carry.from.mile) < walk.pace * walk.days })
    and (end == goal or walk.distance_to(end) >= walk.pace * walk.days)
}

pub spec fn are_end_to_end(carried: [Carry], trail: Ends, springs: [Pin]) -> Bool {
  go_from(0, trail.length, carried, trail, springs) and carried.last()?.to.mile == trail.length
}

// The carries follow one another from `start` toward `goal`, each as far as the next dependable
// water.
spec fn go_from(start: Mile, goal: Mile, carried: [Carry], trail: Ends, springs: [Pin]) -> Bool {
  (if carried.first() is some(first) { first.from.mile == start })
    and (every i in 1..carried.size { carried[i].from.mile == carried[i - 1].to.mile })
    and (every carry in carried {
      (carry.from.mile < carry.to.mile <= goal or carry.from.mile > carry.to.mile >= goal)
        and (carry.to.landmark is :spring(_) or carry.to.mile == goal)
        and (every it in springs {
          if passes(carry, it) { not it.is_dependable() }
        })
        and is_described(carry, trail, springs)
    })
    and is_longest_marked(carried)
}

spec fn is_described(carry: Carry, trail: Ends, springs: [Pin]) -> Bool {
  carry.length == max(carry.to.mile - carry.from.mile, carry.from.mile - carry.to.mile)
    and is_named(carry.from, trail, springs)
    and is_named(carry.to, trail, springs)
    and carry.unknown_springs == springs.count(it => it.status is :unknown and passes(carry, it))
}

spec fn passes(carry: Carry, pin: Pin) -> Bool {
  mile = pin.mile
  carry.from.mile < mile < carry.to.mile or carry.from.mile > mile > carry.to.mile
}

// A stop is called a spring just when there's a dependable one of that name there.
spec fn is_named(stop: Stop, trail: Ends, springs: [Pin]) -> Bool {
  is_dry = every it in springs { not is_water_at(stop.mile, it) }
  match stop.landmark {
    :spring(name) => any it in springs { is_water_at(stop.mile, it) and it.name == name }
    :trail_end(name) if stop.mile == 0 => is_dry and name == trail.south_end
    :trail_end(name) => is_dry and stop.mile == trail.length and name == trail.north_end
    :hiker => is_dry and stop.mile != 0 and stop.mile != trail.length
    :end_of_news => false
  }
}

spec fn is_water_at(mile: Mile, pin: Pin) -> Bool { pin.mile == mile and pin.is_dependable() }

// Just one is marked. None is longer than it, and none before it is as long.
spec fn is_longest_marked(carried: [Carry]) -> Bool {
  (carried.is_empty() or any carry in carried { carry.is_longest }) and every i, marked in carried {
    if marked.is_longest {
      every j, other in carried {
        other.length < marked.length or other.length == marked.length and j >= i
      }
    }
  }
}

pub fn ahead(walk: Walk, trail: Ends, springs: [Pin]) -> List<Carry> {
  claim if walk.mile <= trail.length { are_ahead(result, walk, trail, springs) }

  spans = stretches.ahead(walk, trail.length, springs)
  prove every j in 0..spans.size {
    every i in 0..j {
      if walk.direction is :northbound {
        spans[i].south < spans[j].south
      } else {
        spans[i].south > spans[j].south
      }
    }
  }

  prove spans.all_distinct(span => span.south)
  carried = describe(spans, walk.direction, trail, springs)
  prove every carry in carried {
    every it in springs {
      if passes(carry, it) { not it.is_dependable() }
    }
  }

  prove every carry in carried {
    if walk.mile <= trail.length {
      carry.to.landmark is :spring(_)
        or carry.to.mile == (if walk.direction is :northbound { trail.length } else { 0 })
    }
  }

  carried
}

pub fn end_to_end(trail: Ends, springs: [Pin]) -> List<Carry> {
  claim are_end_to_end(result, trail, springs)

  describe(stretches.within(Span.between(0, trail.length), springs), :northbound, trail, springs)
}

fn describe(spans: [Span], direction: Direction, trail: Ends, springs: [Pin]) -> List<Carry> {
  claim result.size == spans.size
  claim every i, carry in result {
    carry.from.mile == stretches.start_of(spans[i], direction)
      and carry.to.mile == stretches.end_of(spans[i], direction)
  }

  claim every carry in result { is_described(carry, trail, springs) }
  claim if spans.all_distinct(span => span.south) { is_longest_marked(result) }

  longest = stretches.longest(spans)
  unknown = unknown_miles(springs)
  spans.map(span => {
    (from, to) = if direction is :northbound {
      (span.south, span.north)
    } else {
      (span.north, span.south)
    }

    Carry {
      from: stop_at(from, trail, springs),
      to: stop_at(to, trail, springs),
      length: span.length(),
      is_longest: longest == span,
      unknown_springs: unknown.count(mile => span.south < mile < span.north),
    }
  })
}

// A loop spares the copy of each pin that `filter` would make.
fn unknown_miles(springs: [Pin]) -> List<Mile> {
  claim result == springs.filter(it => it.status is :unknown).map(it => it.mile)

  var found = List<Mile>()
  for it in springs {
    if it.status is :unknown { found.push(it.mile) }
  }

  found
}

fn stop_at(mile: Mile, trail: Ends, springs: [Pin]) -> Stop {
  claim result.mile == mile and is_named(result, trail, springs)

  water = springs.first_where(it => it.mile == mile and it.is_dependable())
  landmark: Landmark = match water {
    some(pin) => :spring(pin.name)
    none if mile == 0 => :trail_end(trail.south_end)
    none if mile == trail.length => :trail_end(trail.north_end)
    none => :hiker
  }

  Stop { mile, landmark }
}
