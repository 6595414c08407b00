// The dry stretches, in figures and words.
import icons { Icon }
import ../../share/carries { Carry, Stop }
import ../../share/miles { Mile }
import ../../share/walks { Pace }

pub view WaterFigures(carries: List<Carry>, pace: Pace) {
  first = carries.first() else return
  longest = carries.first_where(it => it.is_longest) else return

  <dl class="stats">
    <div id="longest-stretch">
      <dt>"Longest dry stretch"</dt>
      <dd class="longest">{at_least(longest)}<Distance length={longest.length}/></dd>
      <dd>"From {stop_name(longest.from)} to {stop_name(longest.to)}"</dd>
      <dd id="time-to-cross">
        "{at_least(longest)}{days_to_walk(longest.length, pace)} days at your pace"
      </dd>
    </div>
    <div id="next-water">
      <dt>"Next dependable water"</dt>
      if first.to.landmark is :spring(name) {
        <dd class="water"><Distance length={first.length}/></dd>
        <dd>"{name}, at mile {first.to.mile}"</dd>
      } else if first.to.landmark is :end_of_news {
        <dd>"None known"</dd>
        <dd>"Your news ends at mile {first.to.mile}"</dd>
      } else {
        <dd>"None"</dd>
        <dd>"All the way to {stop_name(first.to)}"</dd>
      }
    </div>
  </dl>
}

// Goes with the spring at which the carry begins.
pub view FillUp(carry: Carry) {
  <p class="fill-up" class.longest={carry.is_longest} class.water={not carry.is_longest}>
    <Icon name={if carry.is_longest { icons.sun } else { icons.arrow_down }}/>
    <span>
      if carry.is_longest { <strong>"Fill up for your longest dry stretch. "</strong> }
      if carry.to.landmark is :spring(name) {
        "It's " <Distance length={carry.length}/> " to dependable water at {name}."
      } else if carry.to.landmark is :end_of_news {
        "There's no dependable water for at least " <Distance length={carry.length}/> "."
      } else {
        "There's no dependable water in the last " <Distance length={carry.length}/>
        " to {stop_name(carry.to)}."
      }
      if carry.unknown_springs > 0 {
        " You'll pass {at_least(carry)}{carry.unknown_springs.with_noun("unknown spring", "unknown springs")}."
      }
    </span>
  </p>
}

view Distance(length: Mile) { <span class="figure">"{length} mi"</span> }

// Goes before each figure for a carry, since one that outruns the news may be longer.
pub fn at_least(carry: Carry) -> Text {
  if carry.to.landmark is :end_of_news { "at least " } else { "" }
}

pub fn stop_name(stop: Stop) -> Text {
  match stop.landmark {
    :spring(name) | :trail_end(name) => name
    :hiker => "here"
    :end_of_news => "somewhere past mile {stop.mile}"
  }
}

type Days = Decimal(1)

// This rounds up, since too short a time means too little water.
fn days_to_walk(length: Mile, pace: Pace) -> Days {
  claim result.units * pace.units >= length.units * 10

  Days.units((length.units * 10).ceil_div(pace.units))
}
