// How a report is shown, wherever it appears.
import icons { Icon }
import locale
import widgets/dialog
import widgets/toasts
import ../../src/people
import ../../src/reports { Posted, Verdict }
import ./aging
import ./headings { place }
import ./last_news { NewsFrom }

// `actions` adds buttons to each report's last line.
pub view ReportList(reports: List<Posted>, empty: Str, actions: view(Posted) = view(_) {}) {
  <NewsFrom day={aging.heard_on(reports.first())}/>
  if reports.is_empty() { <p class="empty">{empty}</p> }
  <ul class="reports">
    for heard in reports {
      report = aging.report_on(heard, last_news.today)
      <li>
        <ReportMarker report={report}/><ReportBody report={report}>actions(report)</ReportBody>
      </li>
    }
  </ul>
}

pub view ReportMarker(report: Posted) {
  match report.finding {
    _ if report.follow_up?.verdict == Verdict.cleared => <span class="marker is-cleared">
      <Icon name={icons.check}/>
    </span>
    :water(_, _)
      if not report.is_fresh or report.withdrawal is not none => <span class="marker is-unknown">
        <Icon name={icons.clock}/>
      </span>
    :water(_, :flowing) => <span class="marker is-flowing"><Icon name={icons.droplet}/></span>
    :water(_, :dry) => <span class="marker is-dry"><Icon name={icons.droplet_off}/></span>
    :fallen_tree(_) => <span class="marker is-note"><Icon name={icons.tree_pine}/></span>
    :closure(_) => <span class="marker is-closure"><Icon name={icons.construction}/></span>
    :tip(_) => <span class="marker is-note"><Icon name={icons.lightbulb}/></span>
  }
}

pub view ReportBody(report: Posted, children: view() = view() {}) {
  <div class="note">
    <p class="headline">
      match report.finding {
        :water(spring_id, _) => <a href="/springs/{spring_id}">
          <strong>{headings.of_report(report)}</strong>
        </a>
        :fallen_tree(_)
          | :closure(_) => <a href="/obstacles/{report.follow_up?.obstacle_id else report.id}">
            <strong>{headings.of_report(report)}</strong>
          </a>
        :tip(_) => <strong>{headings.of_report(report)}</strong>
      }
      <span class="muted">{place(report.span)}</span>
      match report.withdrawal {
        some(:by_writer) => <span class="badge">"You withdrew this"</span>
        some(:by_ranger) => <span class="badge warning">"A ranger withdrew this"</span>
        none => if aging.is_stale(report) { <span class="badge">"Stale"</span> }
      }
    </p>
    <Testimony report={report}>children()</Testimony>
  </div>
}

// What the writer said, with who they are and when they saw it.
pub view Testimony(report: Posted, children: view() = view() {}) {
  if not report.remark.is_blank() { <p class="remark">{report.remark}</p> }
  <p class="byline">
    <span>
      "{report.writer}, {age(report.days_old)} ({locale.date(report.seen_on, :month_and_day)})"
    </span>
    if report.is_from_ranger { <span class="badge primary">"Ranger"</span> }
    if report.may_see_address { <WritersEmail key={report.id} report={report}/> }
    children()
    if report.may_withdraw {
      <button
        class="link"
        aria-label="Withdraw {headings.of_report(report)}, {place(report.span)}"
        on.click={await withdraw(report)}
      >
        "Withdraw"
      </button>
    }
  </p>
}

view WritersEmail(report: Posted) {
  var email: Text? = none

  if @email is some(email) {
    <span class="email" role="status">{email}</span>
  } else {
    <button
      class="link"
      aria-label="Show email for {headings.of_report(report)}, {place(report.span)}"
      on.click={@email = await Server.people.writers_email(report.id)}
    >
      "Show email"
    </button>
  }
}

fn withdraw(report: Posted) {
  detail = "“{headings.of_report(report)}”, by {report.writer}, will come off the board for good."
  if await dialog.confirm(
    "Withdraw this report?",
    detail,
    accept: "Withdraw it",
    is_destructive: true,
  ) {
    if await Server.reports.withdraw(report.id) {
      toasts.show("Nothing was withdrawn, since its mile has been corrected. Look in Reports.")
    } else {
      toasts.show("The report is withdrawn.")
    }
  }
}

pub fn age(days: Int) -> Text {
  if days <= 0 { "today" } else if days == 1 { "yesterday" } else { "{days} days ago" }
}
