// What a report is called on the page. Choose the function by what you have in hand.
import ../../share/miles { Span }
import ../../src/obstacles { Obstacle }
import ../../src/reports { Finding, Posted, Verdict }
import ./unsent { Entries, Unsent }

// One report, as in a list: "Willow Seep was dry", "Fallen tree" or "Fallen tree: still there".
pub fn of_report(report: Posted) -> Text {
  follow_up = report.follow_up else return of_finding(report)
  of_follow_up(report.finding, follow_up.verdict)
}

// A tree or a closure as it now stands: "Fallen tree", or else "Fallen tree: cleared".
pub fn of_obstacle(obstacle: Obstacle) -> Text {
  if obstacle.is_cleared { of_report(obstacle.deciding) } else { of_finding(obstacle.deciding) }
}

// What a report is about, with no verdict, as for a button that gives its own: "Fallen tree".
pub fn of_finding(report: Posted) -> Text {
  match report.finding {
    :water(_, flow) => "{report.spring_name} was {flow.name}"
    :fallen_tree(_) => "Fallen tree"
    :closure(_) => "Trail closed"
    :tip(_) => "Tip"
  }
}

// A report that's waiting, with as much of its place as has been entered: "Tip, mile 9".
pub fn of_unsent(report: Unsent) -> Text {
  Entries { spring, flow, mile, last_mile, .. } = report.entries
  how = if flow is some(seen) { ": {seen.name}" } else { "" }
  ends = [mile.trim(), last_mile.trim()].filter(it => not it.is_empty())
  typed_place = match ends {
    [from, to] => ", miles {from} to {to}"
    [at] => ", mile {at}"
    else => ""
  }

  match report.purpose {
    :water => "{if spring.is_blank() { "Water" } else { spring }}{how}"
    :water_at(option) => "{option.label}{how}"
    :fallen_tree => "Fallen tree{typed_place}"
    :closure => "Closure{typed_place}"
    :tip => "Tip{typed_place}"
    :follow_up(_, verdict, finding, span) => "{of_follow_up(finding, verdict)}, {place(span)}"
  }
}

fn of_follow_up(finding: Finding, verdict: Verdict) -> Text {
  kind = if finding is :closure(_) { "Closure" } else { "Fallen tree" }
  if verdict is :cleared { "{kind}: cleared" } else { "{kind}: still there" }
}

// This goes after a heading.
pub fn place(span: Span) -> Text {
  if span.south == span.north { "mile {span.south}" } else { "miles {span.south} to {span.north}" }
}
