// Where a hiker is going, and the order in which they'll pass things.
import ./miles { Mile, Miles, Span }

pub type Direction = northbound | southbound
pub type Pace = Miles where 0.1 <= it <= 99.9, "Enter from 0.1 to 99.9 miles."
pub type DayCount = Int where 1 <= it <= 14, "Choose from 1 to 14 days."

// `pace` is a day's distance, and `days` is how far ahead to look.
pub data Walk { mile: Mile, direction: Direction, pace: Pace, days: DayCount = 5 }

pub data Placed<T> { span: Span, item: T }

// This is negative for a place that's behind the hiker.
pub fn Walk.distance_to(self, place: Mile) -> Miles {
  match @direction {
    :northbound => place - @mile
    :southbound => @mile - place
  }
}

pub proof fn distances_match_in_either_direction(there: Walk, back: Walk) {
  claim if there.direction != back.direction {
    there.distance_to(back.mile) == back.distance_to(there.mile)
  }
}

// How far it is to the nearer end of `span`, which is 0 from inside it, and none once it's behind.
pub fn Walk.distance_into(self, span: Span) -> Miles? {
  claim if span.has(@mile) { result == some(0) }
  claim if span.south > @mile {
    result == (if @direction is :northbound { some(span.south - @mile) } else { none })
  }

  claim if span.north < @mile {
    result == (if @direction is :southbound { some(@mile - span.north) } else { none })
  }

  (to_south, to_north) = (@distance_to(span.south), @distance_to(span.north))
  if max(to_south, to_north) < 0 { none } else { max(0, min(to_south, to_north)) }
}

// How far the coming days would take the hiker, if the trail didn't end.
pub fn Walk.reach(self) -> Miles { @pace * @days }

pub fn Walk.comes_to(self, span: Span) -> Bool {
  claim result == match @direction {
    :northbound => span.north >= @mile and span.south <= @mile + @pace * @days
    :southbound => span.south <= @mile and span.north >= @mile - @pace * @days
  }

  @distance_into(span) is some(distance) and distance <= @reach()
}

pub fn Walk.in_order<T: Copy + Owned>(self, things: [Placed<T>]) -> List<Placed<T>> {
  // Everything in the coming days is there, once, and nothing comes before something that's nearer.
  claim is_permutation(result, things.filter(thing => @comes_to(thing.span)))
  claim every i in 1..result.size {
    (@distance_into(result[i - 1].span) else 0) <= (@distance_into(result[i].span) else 0)
  }

  things
    .filter(thing => @comes_to(thing.span))
    .sorted_by(thing => @distance_into(thing.span) else 0)
}

// The day, counting from 1, on which the hiker gets this far. What's right at camp is that day's.
pub fn Walk.day_reaching(self, distance: Mile) -> Int {
  claim result >= 1 and distance.units <= @pace.units * result
  claim result == 1 or distance.units > @pace.units * (result - 1)

  max(1, distance.units.ceil_div(@pace.units))
}

// Where the hiker is after this many days, on a trail of this length.
pub fn Walk.mile_after(self, days: Size, length: Mile) -> Mile {
  match @direction {
    :northbound => min(@mile + @pace * days, length)
    :southbound => max(@mile - @pace * days, 0)
  }
}

// What the coming days cover, on a trail of this length.
pub fn Walk.coming(self, length: Mile) -> Span {
  claim if @mile <= length {
    match @direction {
      :northbound => result.south == @mile and result.north == min(@mile + @pace * @days, length)
      :southbound => result.north == @mile and result.south == max(@mile - @pace * @days, 0)
    }
  }

  Span.between(@mile, @mile_after(@days, length))
}

// What's left to walk of a trail of this length.
pub fn Walk.remaining(self, length: Mile) -> Span {
  claim if @direction is :southbound { result.south == 0 and result.north == @mile }
  claim if @direction is :northbound {
    result.south == min(@mile, length) and result.north == max(@mile, length)
  }

  match @direction {
    :northbound => Span.between(@mile, length)
    :southbound => Span.between(@mile, 0)
  }
}
