// The dry stretches between dependable springs. A stretch is a Span, which has no direction, so
// it's as long one way as the other.
import ./miles { Mile, Span }
import ./pins { Pin }
import ./walks { Direction, Walk }

spec fn has_water_at(mile: Mile, springs: [Pin]) -> Bool {
  any spring in springs { spring.mile == mile and spring.is_dependable() }
}

// A dry stretch has no dependable water inside it, and only ends at such water or an end of
// `whole`.
spec fn is_dry_stretch(stretch: Span, whole: Span, springs: [Pin]) -> Bool {
  whole.south <= stretch.south < stretch.north <= whole.north
    and (stretch.south == whole.south or has_water_at(stretch.south, springs))
    and (stretch.north == whole.north or has_water_at(stretch.north, springs))
    and is_waterless(stretch, springs)
}

spec fn is_waterless(span: Span, springs: [Pin]) -> Bool {
  every spring in springs {
    if span.south < spring.mile < span.north { not spring.is_dependable() }
  }
}

// Whether the stretches go from the south end of `whole` to its north end, with no gap or overlap.
spec fn divide(stretches: [Span], whole: Span) -> Bool {
  (stretches.first()?.south else whole.north) == whole.south
    and (stretches.last()?.north else whole.south) == whole.north
    and (every stretch in stretches { whole.south <= stretch.south < stretch.north <= whole.north })
    and every i in 1..stretches.size { stretches[i - 1].north == stretches[i].south }
}

// Cuts `whole` at each dependable spring, from south to north.
pub fn within(whole: Span, springs: [Pin]) -> List<Span> {
  claim every stretch in result { is_dry_stretch(stretch, whole, springs) }
  claim divide(result, whole)
  claim every mile: Mile {
    if whole.south <= mile < whole.north {
      any stretch in result { stretch.south <= mile < stretch.north }
    }
  }

  var found = List<Span>(), start = whole.south
  watered = water_miles(springs)
  for at, mile in watered {
    invariant start == (found.last()?.north else whole.south)
      and whole.south <= start <= whole.north

    // The next stretch begins at water, unless it's the first.
    invariant start == whole.south or has_water_at(start, springs)

    // The proof only just passes without this.
    invariant every stretch in found { is_dry_stretch(stretch, whole, springs) }
    invariant every i in 0..at { not (start < watered[i] < whole.north) }

    if start < mile < whole.north {
      found.push(Span { south: start, north: mile })
      start = mile
    }
  }

  if start < whole.north { found.push(Span { south: start, north: whole.north }) }
  found
}

// The miles of the dependable springs, from south to north.
fn water_miles(springs: [Pin]) -> List<Mile> {
  claim every mile in result { has_water_at(mile, springs) }
  claim every spring in springs {
    if spring.is_dependable() { result.has(spring.mile) }
  }

  claim every j in 0..result.size {
    every i in 0..j { result[i] <= result[j] }
  }

  springs.filter_map(it => if it.is_dependable() { some(it.mile) } else { none }).sorted()
}

// The stretches that the hiker sets foot on in the coming days, in order. The first begins where
// they stand, and the last may go on long after those days.
pub fn ahead(walk: Walk, length: Mile, springs: [Pin]) -> List<Span> {
  claim every stretch in result { is_dry_stretch(stretch, walk.remaining(length), springs) }
  claim if walk.mile <= length { fill_the_days(result, walk, length) }

  // No waterless ground that the hiker will start across is left out, or shown in pieces.
  claim every ground: Span {
    if will_cross(walk, length, ground) and is_waterless(ground, springs) {
      any stretch in result {
        stretch.south <= ground.south and ground.north <= stretch.north
      }
    }
  }

  begun_in_order(walk, length, within(walk.remaining(length), springs))
}

// The hiker starts each stretch in the coming days. The first begins where they stand, and each of
// the rest where the one before it ends, until those days or the trail run out.
spec fn fill_the_days(stretches: [Span], walk: Walk, length: Mile) -> Bool {
  way = walk.direction
  end = if stretches.last() is some(last) { end_of(last, way) } else { walk.mile }
  (every stretch in stretches { will_cross(walk, length, stretch) })
    and (if stretches.first() is some(first) { start_of(first, way) == walk.mile })
    and (every i in 1..stretches.size {
      end_of(stretches[i - 1], way) == start_of(stretches[i], way)
    })
    and (end == end_of(walk.remaining(length), way)
      or walk.distance_to(end) >= walk.pace * walk.days)
}

fn begun_in_order(walk: Walk, length: Mile, all: [Span]) -> List<Span> {
  proved require divide(all, walk.remaining(length))
  claim every stretch in result { all.has(stretch) }
  claim every stretch in all {
    if is_begun(walk, stretch) { result.has(stretch) }
  }

  claim if walk.mile <= length { fill_the_days(result, walk, length) }

  begun = all.filter(stretch => is_begun(walk, stretch))
  proof begun_stretches_join(walk, all)
  proof begun_stretches_last(walk, all)
  if walk.direction is :northbound { begun } else { begun.reversed() }
}

fn is_begun(walk: Walk, stretch: Span) -> Bool {
  walk.distance_into(stretch) is some(distance) and distance < walk.reach()
}

// Stretches are only left out at either end, so those that are left still join.
proof fn begun_stretches_join(walk: Walk, all: [Span]) {
  require every i in 1..all.size { all[i - 1].north == all[i].south }

  spec begun = all.filter(stretch => is_begun(walk, stretch))
  claim every i in 1..begun.size { begun[i - 1].north == begun[i].south }
  claim if begun.last() is some(kept) and all.last() is some(last) {
    if is_begun(walk, last) { kept == last } else { kept.north <= last.south }
  }

  if all.size > 0 { begun_stretches_join(walk, all[..all.size - 1]) }
}

// If there's a stretch after the last that's begun, the days run out before it.
proof fn begun_stretches_last(walk: Walk, all: [Span]) {
  require every i in 1..all.size { all[i - 1].north == all[i].south }

  spec begun = all.filter(stretch => is_begun(walk, stretch))
  claim if walk.direction is :northbound and begun.last() is some(kept) {
    all.last() == kept or kept.north - walk.mile >= walk.reach()
  }

  claim if walk.direction is :southbound and begun.first() is some(kept) {
    all.first() == kept or walk.mile - kept.south >= walk.reach()
  }

  if all.size > 0 { begun_stretches_last(walk, all[..all.size - 1]) }
}

// Whether `ground` is ahead of the hiker, and they'll start across it in the coming days.
spec fn will_cross(walk: Walk, length: Mile, ground: Span) -> Bool {
  ground.south < ground.north <= length and match walk.direction {
    :northbound => walk.mile <= ground.south < walk.mile + walk.pace * walk.days
    :southbound => walk.mile >= ground.north > walk.mile - walk.pace * walk.days
  }
}

pub spec fn start_of(span: Span, direction: Direction) -> Mile {
  if direction is :northbound { span.south } else { span.north }
}

pub spec fn end_of(span: Span, direction: Direction) -> Mile {
  if direction is :northbound { span.north } else { span.south }
}

pub fn longest(stretches: [Span]) -> Span? {
  claim if result is some(found) {
    stretches.has(found)
      and every other in stretches { other.north - other.south <= found.north - found.south }
  } else {
    stretches.is_empty()
  }

  // Of several that are equally long, it's the first.
  claim if result is some(found) {
    stretches.first_where(other => other.north - other.south == found.north - found.south) == found
  }

  stretches.max_by(stretch => stretch.length())
}

// The harm: a hiker who carries enough for the longest stretch never meets a longer one.
pub proof fn longest_is_never_too_short(walk: Walk, length: Mile, springs: [Pin], ground: Span) {
  claim if will_cross(walk, length, ground) and is_waterless(ground, springs) {
    longest(ahead(walk, length, springs)) is some(told)
      and told.length() >= ground.north - ground.south
  }
}

// Two hikers who are told of the same dry ground are told the same ends for it, whichever way each
// is going. The one exception is that a hiker's first stretch begins where they stand.
pub proof fn stretches_match_in_either_direction(
  one: Walk,
  other: Walk,
  length: Mile,
  springs: [Pin],
) {
  require one.mile <= length and other.mile <= length

  claim every ours in ahead(one, length, springs) {
    every theirs in ahead(other, length, springs) {
      if ours.south < theirs.north and theirs.south < ours.north {
        ours.overlap(other.remaining(length)) == theirs.overlap(one.remaining(length))
      }
    }
  }
}

// A hiker who crosses a stretch and turns round is told that the same stretch is ahead of them.
pub proof fn the_way_back_is_as_long(there: Walk, back: Walk, length: Mile, springs: [Pin]) {
  require there.mile <= length and there.direction != back.direction

  claim every i, stretch in ahead(there, length, springs) {
    if i > 0 and back.mile == end_of(stretch, there.direction) {
      ahead(back, length, springs).first() == stretch
    }
  }
}
