// The log of all the reports, and the screen for posting one.
import icons { Icon }
import router
import widgets/tabs
import ../../src/reports { Posted, Writers }
import ../../src/springs
import ../../src/trail
import ./correction_form { CorrectMile }
import ./headings { place }
import ./kept_typing
import ./layout { Shell }
import ./report_fields
import ./report_views { ReportList }
import ./unsent { Purpose }
import ./unsent_views { FormOnScreen }

view ReportsScreen(writers: Writers = :everyone, cursor: Text = "") at "/reports" in Shell {
  live page = await Server.reports.log(writers, cursor)

  // This is kept apart from the list, so that what's typed outlasts the report's entry.
  var correcting: Posted? = none

  <title>"Reports"</title>
  <header>
    <hgroup><h1>"Reports"</h1><p>"The latest posts from the whole trail"</p></hgroup>
    <a class="button" href="/obstacles"><Icon name={icons.tree_pine}/>"Trees and closures"</a>
    <a class="button primary" href="/reports/new"><Icon name={icons.plus}/>"Post a report"</a>
  </header>
  <div>
    <tabs.Tabs
      id="writers"
      aria-label="Whose reports"
      items={Writers.all}
      selected={writers}
      on.select={router.replace("/reports?writers={value.name}")}
    >
      view label(choice) {
        if choice is :mine { "Mine" } else { "Everyone's" }
      }
    </tabs.Tabs>
    <tabs.Panel id="writers">
      <ReportList reports={@page.reports} empty="There are no reports here yet.">
        view actions(report) {
          if report.may_correct {
            <button
              class="link"
              aria-label="Correct the mile of {headings.of_report(report)}, {place(report.span)}"
              on.click={@correcting = report}
            >
              "Correct the mile"
            </button>
          }
        }
      </ReportList>
    </tabs.Panel>
  </div>
  <nav class="row">
    if not cursor.is_empty() {
      <a href="/reports?writers={writers.name}">"Newest reports"</a>
    }
    if @page.next is some(next) {
      <a href="/reports?writers={writers.name}&cursor={next}" class="end">"Older reports"</a>
    }
  </nav>
  if @correcting is some(report) {
    <CorrectMile key={report.id} report={report} on.close={@correcting = none}/>
  }
}

table Kind    | label: Str    | purpose: Purpose {
  water       | "Water"       | :water
  fallen_tree | "Fallen tree" | :fallen_tree
  closure     | "Closure"     | :closure
  tip         | "Tip"         | :tip
}

view NewReportScreen() at "/reports/new" in Shell {
  live today = await Server.trail.today()
  live listed = await Server.springs.list()
  var chosen = Kind.water

  task offer_the_springs {
    restart on @listed

    report_fields.offer_springs(@listed)
  }

  <title>"Post a report"</title>
  <h1>"What did you see?"</h1>
  <div class="card stack short-form">
    <tabs.Tabs
      id="subject"
      aria-label="Kind of report"
      items={Kind.all}
      selected={@chosen}
      on.select={@chosen = value}
    >
      view label(choice) { {choice.label} }
    </tabs.Tabs>
    <tabs.Panel id="subject">
      // The other forms are only hidden, so that they keep their messages and any post on its way.
      for kind in Kind.all {
        <div hidden={kind != @chosen}>
          <FormOnScreen
            purpose={kind.purpose}
            today={@today}
            is_shown={kind == @chosen}
            on.post={if kind == @chosen { kept_typing.leave_after_post() }}
          />
        </div>
      }
    </tabs.Panel>
  </div>
}
