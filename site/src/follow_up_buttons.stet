// Saying whether a tree or a closure is still there.
import ../../src/obstacles { Obstacle }
import ../../src/reports { Verdict }
import ./aging
import ./headings { place }
import ./unsent { Entries, Purpose }
import ./unsent_views

// `obstacle` has been aged to the screen's day, which is the one that a follow-up suggests.
pub view FollowUpButtons(obstacle: Obstacle) {
  for verdict in Verdict.all {
    label = if verdict is :cleared { "Cleared" } else { "Still there" }
    <button
      class="small verdict-button"
      aria-label="{label}: {headings.of_finding(obstacle.deciding)}, {place(obstacle.deciding.span)}"
      on.click={begin(obstacle, verdict)}
    >
      {label}
    </button>
  }
}

fn begin(obstacle: Obstacle, verdict: Verdict) {
  report = obstacle.deciding
  purpose = Purpose.follow_up(obstacle.id, verdict, report.finding, report.span)
  if unsent.find(purpose) is none {
    today = aging.heard_on(report) else panic("the server sent it on some day")
    unsent.keep(purpose, today, Entries { seen_on: today })
  }

  unsent_views.open(purpose)
}
