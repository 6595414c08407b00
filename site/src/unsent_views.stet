// An unsent report is in its form on the screen, in a dialog, or else in a line at the top.
import time { Date }
import widgets/dialog
import ./headings
import ./kept_typing
import ./last_news
import ./report_forms { ReportForm }
import ./stopping { until_stopped }
import ./unsent { Purpose }

var in_dialog: Purpose? = none
var on_screen: List<Purpose> = []

pub fn open(purpose: Purpose) { @in_dialog = purpose }

pub view UnsentLines() {
  for report in unsent.all if @in_dialog != report.purpose and not @on_screen.has(report.purpose) {
    <p class="alert row unsent">
      <span>"Not sent yet. {headings.of_unsent(report)}"</span>
      <button
        class="small"
        aria-label="Open {headings.of_unsent(report)}"
        on.click={open(report.purpose)}
      >
        "Open"
      </button>
    </p>
  }
}

pub view UnsentDialog() {
  for report in unsent.all if @in_dialog == report.purpose {
    <OpenReport report={report}/>
  }
}

view OpenReport(report: unsent.Unsent) {
  task close_when_gone {
    purpose = report.purpose
    on_exit(() => if @in_dialog == purpose { @in_dialog = none })
    await until_stopped()
  }

  <dialog.Dialog aria-label="Unsent report" on.close={@in_dialog = none}>
    <ReportForm purpose={report.purpose} day={report.begun_on} on.post={}>
      view heading() { <h2>{headings.of_unsent(report)}</h2> }
      view buttons() {
        <button type="button" on.click={@in_dialog = none}>"Keep for later"</button>
      }
    </ReportForm>
  </dialog.Dialog>
}

// `today` is the last date that the server gave. `is_shown` is false under another kind's tab.
pub view FormOnScreen(purpose: Purpose, today: Date, is_shown: Bool = true, on.post) {
  live day = unsent.find(purpose)?.begun_on else max(today, last_news.today)
  live form_key = kept_typing.form_key(purpose, @day)
  live is_drawn = not kept_typing.is_following_link and @in_dialog != purpose

  // The report has no line from when this form is first shown until it goes.
  task hold_the_report {
    run while @is_drawn

    await until is_shown
    held = copy purpose
    @on_screen.push(held)
    on_exit(() => @on_screen.retain(it => it != held))
    await until_stopped()
  }

  if @is_drawn {
    <ReportForm key={@form_key.text} purpose={purpose} day={@day} on.post={on.post()}/>
  }
}
