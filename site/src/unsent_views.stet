// An unsent report is in its form on the screen, in a dialog, or else in a line at the top.
import router
import time { Date }
import widgets/dialog
import ./last_news
import ./report_forms { ReportForm }
import ./stopping { until_stopped }
import ./unsent { Subject }

var in_dialog: Subject? = none
var on_screen: List<Subject> = []

pub fn open(subject: Subject) { @in_dialog = subject }

pub view UnsentLines() {
  for report in unsent.all if @in_dialog != report.subject and not @on_screen.has(report.subject) {
    <p class="alert row unsent">
      <span>"Not sent yet. {report.title()}"</span>
      <button class="small" aria-label="Open {report.title()}" on.click={open(report.subject)}>
        "Open"
      </button>
    </p>
  }
}

pub view UnsentDialog() {
  for report in unsent.all if @in_dialog == report.subject {
    <OpenReport report={report}/>
  }
}

view OpenReport(report: unsent.Unsent) {
  task close_when_gone {
    subject = report.subject
    on_exit(() => if @in_dialog == subject { @in_dialog = none })
    await until_stopped()
  }

  <dialog.Dialog aria-label="Unsent report" on.close={@in_dialog = none}>
    <ReportForm subject={report.subject} day={report.begun_on} on.post={}>
      view heading() { <h2>{report.title()}</h2> }
      view buttons() {
        <button type="button" on.click={@in_dialog = none}>"Keep for later"</button>
      }
    </ReportForm>
  </dialog.Dialog>
}

// `today` is the last date that the server gave. `is_shown` is false under another kind's tab.
pub view FormOnScreen(subject: Subject, today: Date, is_shown: Bool = true, on.post) {
  live report = unsent.about(subject)
  live day = @report?.begun_on else max(today, last_news.today)
  var finished = 0

  // The form goes as soon as a link is followed. Otherwise the page would put its typing back after
  // Back, though the report may have been changed, posted or canceled by then.
  live is_drawn = router.url == router.shown_url() and @in_dialog != subject

  task hold_the_report {
    run while @is_drawn

    await until is_shown
    held = copy subject
    @on_screen.push(held)
    on_exit(() => @on_screen.retain(it => it != held))
    await until_stopped()
  }

  task start_afresh {
    run while @report is not none

    on_exit(() => @finished += 1)
    await until_stopped()
  }

  // With the day in its key, a reload on a later day quotes what was typed, and doesn't put it
  // back.
  if @is_drawn {
    <ReportForm key={"{@day} {@finished}"} subject={subject} day={@day} on.post={on.post()}/>
  }
}
