// How a spring's status is shown, wherever it appears. It always has a word or a shape as well as a
// color.
import icons { Icon }
import ../../share/water { Status }
import ../../src/conditions { Condition }
import ./report_views { age }

// A spring that's flowing in a closure is shut. It has water, but mustn't look dependable.
pub fn look(status: Status, is_in_closure: Bool) -> Literal {
  if status is :flowing and is_in_closure { "shut" } else { status.name }
}

pub view SpringMarker(status: Status, is_in_closure: Bool) {
  <span class="marker is-{look(status, is_in_closure)}">
    match status {
      :flowing => <Icon name={icons.droplet}/>
      :dry => <Icon name={icons.droplet_off}/>
      :unknown => <b aria-hidden="true">"?"</b>
    }
  </span>
}

pub view StatusBadges(status: Status, is_in_closure: Bool) {
  <span class="badge spring-status is-{status.name}">{status_label(status)}</span>
  if is_in_closure { " " <span class="badge danger">"In a closure"</span> }
}

pub table status_label(status: Status) -> Str {
  :flowing => "Flowing"
  :dry     => "Dry"
  :unknown => "Unknown"
}

// Why the spring has its status.
pub fn reason(condition: Condition) -> Text {
  latest = condition.latest else return "Nobody has reported it, so don't count on it."

  // This can happen if the trail's time zone is changed.
  if latest.days_old < 0 {
    return "Its latest report is dated after today, so it doesn't count yet."
  }

  flow = if latest.finding is :water(_, :flowing) { "flowing" } else { "dry" }
  seen = "Last seen {flow} {age(latest.days_old)}"
  if condition.status is :unknown {
    "{seen}, which is too long ago to count on."
  } else {
    "{seen}."
  }
}
