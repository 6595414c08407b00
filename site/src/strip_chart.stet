// Draws a piece of the trail from left to right, with an arch over each dry stretch.
import ../../share/carries { Carry, Stop }
import ../../share/miles { Mile, Miles }
import ../../share/surveys { Strip }
import ../../src/itinerary { Day }
import ./carry_views { at_least, stop_name }
import ./spring_views { look }

// A strip with more springs or mileposts than fit scrolls sideways.
const pixels_per_spring = 18
const pixels_per_mile = 2
const miles_between_posts = 25

pub view StripChart(strip: Strip, days: List<Day> = []) {
  room_for_posts = if days.is_empty() {
    strip.span().length().to_int(:half_up) * pixels_per_mile
  } else {
    0
  }

  <figure>
    <div class="scroller">
      <div
        class="chart"
        style.min-width="{max(strip.survey().pins.size * pixels_per_spring, room_for_posts)}px"
      >
        <div class="arches">
          for carry in strip.carries key carry.from.mile.units {
            <Arch strip={strip} carry={carry}/>
          }
        </div>
        <Ground strip={strip}/>
        if strip.carries.first_where(it => it.is_longest) is some(longest) {
          <div class="names">
            <SpringName strip={strip} stop={longest.from}/>
            <SpringName strip={strip} stop={longest.to}/>
          </div>
        }
        if days.is_empty() {
          <Mileposts strip={strip}/>
        } else {
          <DayBars strip={strip} days={days}/>
        }
        <div class="ends" class.southbound={strip.direction is :southbound}>
          <span>"mile {strip.span().south}"</span><span>"mile {strip.span().north}"</span>
        </div>
      </div>
    </div>
    <figcaption>
      <span><i class="pin is-flowing"></i>"Flowing"</span>
      if strip.survey().pins.any(pin => look(pin.status, pin.is_in_closure) == "shut") {
        <span><i class="pin is-shut"></i>"Flowing, but closed"</span>
      }
      <span><i class="pin is-dry"></i>"Dry"</span>
      <span><i class="pin is-unknown"></i>"Unknown"</span>
      <span><i class="closed"></i>"Closed"</span>
      <span><i class="arch longest"></i>"Longest dry stretch"</span>
    </figcaption>
  </figure>
}

view Arch(strip: Strip, carry: Carry) {
  left = position(strip, carry.from.mile)
  runs_on = not strip.span().has(carry.to.mile) or carry.to.landmark is :end_of_news
  longest = strip.carries.first_where(it => it.is_longest)?.length else carry.length
  words = "{at_least(carry)}{carry.length} mi from {stop_name(carry.from)} to {stop_name(carry.to)}"

  <div
    id={if carry.is_longest { "longest-arch" }}
    class="arch"
    class.longest={carry.is_longest}
    class.runs-on={runs_on}
    role="img"
    aria-label={if carry.is_longest { "Longest: {words}" } else { words }}
    data-tip={words}
    style.left="{left}%"
    style.width="{if runs_on { 100.0 - left } else { percent(strip, carry.length) }}%"
    style.height="{15.0 + 85.0 * F64(carry.length) / F64(longest)}%"
  >
    <b>
      "{at_least(carry)}{carry.length}"<span class="word">" mi"</span>if runs_on { " →" }
    </b>
  </div>
}

// The keyboard skips the springs here, since there may be hundreds and the lists link to them too.
view Ground(strip: Strip) {
  <div class="ground">
    for i, closure in strip.survey().closures key i {
      left = min(position(strip, closure.south), position(strip, closure.north))
      <span
        class="closed"
        style.left="{left}%"
        style.width="{percent(strip, closure.length())}%"
      ></span>
    }
    for pin in strip.survey().pins {
      warning = if pin.is_in_closure { ", in a closure" } else { "" }
      words = "{pin.name}, mile {pin.mile}: {pin.status.name}{warning}"
      <a
        class="pin is-{look(pin.status, pin.is_in_closure)}"
        href="/springs/{pin.id}"
        tabindex="-1"
        aria-label={words}
        data-tip={words}
        style.left="{position(strip, pin.mile)}%"
      ></a>
    }
  </div>
}

// The name starts under its spring, and runs toward the side that has more room.
view SpringName(strip: Strip, stop: Stop) {
  :spring(name) = stop.landmark else return
  left = position(strip, stop.mile)

  if not strip.span().has(stop.mile) {
    <span class="leftward beyond">"{name} →"</span>
  } else if left < 50.0 {
    <span class="rightward" style.margin-left="{left}%">{name}</span>
  } else {
    <span class="leftward" style.margin-right="{100.0 - left}%">{name}</span>
  }
}

view DayBars(strip: Strip, days: List<Day>) {
  <div class="days">
    for day in days {
      <span
        style.left="{position(strip, day.from)}%"
        style.width="{percent(strip, (day.to - day.from).abs())}%"
      >
        <span class="word">"Day "</span>"{day.number}"
      </span>
    }
  </div>
}

view Mileposts(strip: Strip) {
  <div class="mileposts">
    for number in 1..=strip.span().north.to_int(:down) / miles_between_posts key number {
      mile = Mile.of(Miles(number * miles_between_posts)) else continue
      <span style.left="{position(strip, mile)}%">"{number * miles_between_posts}"</span>
    }
  </div>
}

// How far a place is from the left edge, in percent.
fn position(strip: Strip, mile: Mile) -> F64 {
  span = strip.span()
  percent(strip, if strip.direction is :northbound { mile - span.south } else { span.north - mile })
}

fn percent(strip: Strip, distance: Miles) -> F64 {
  F64(100 * distance.units) / F64(strip.span().length().units)
}
