// The dialog in which a writer corrects a report's mile.
import widgets/dialog
import widgets/toasts
import ../../share/miles { Mile, Span }
import ../../src/reports { Posted }
import ./form_fields { ClosureEnds, FromMile, MilesField, ToMile }
import ./headings { place }
import ./sending

pub view CorrectMile(report: Posted, on.close) {
  fn save_mile(mile: Mile) { await save_ends(mile, mile) }

  // Someone who is walking south gives the higher mile first.
  fn save_ends(first: Mile, last: Mile) {
    span = Span.between(first, last)
    await sending.send(:correction(report.id, span))
    toasts.show("Your report is at {place(span)}.", kind: :success)
    on.close()  // This isn't awaited, or a late reply would close the next report's form.
  }

  <dialog.Dialog aria-label="Correction" on.close={on.close()}>
    // allow(unchecked-edit): A correction withdraws this id, so the server refuses a second.
    <form
      key={report.id}
      on.submit={
        if report.finding is :closure(_) { await save_ends(form) } else { await save_mile(form) }
      }
    >
      <hgroup>
        <h2>"Correct the mile"</h2><p>"{headings.of_report(report)}, {place(report.span)}"</p>
      </hgroup>
      if report.finding is :closure(span) {
        <ClosureEnds><FromMile value={span.south}/><ToMile value={span.north}/></ClosureEnds>
      } else {
        <MilesField label="At mile" name="mile" value={report.span.south} required/>
      }
      if report.finding is not :tip(_) {
        <small class="hint">
          "Any follow-ups stay at the old place, and a “Still there” keeps a note there."
        </small>
      }
      <footer>
        <button type="button" on.click={on.close()}>"Cancel"</button>
        <button class="primary">"Save"</button>
      </footer>
    </form>
  </dialog.Dialog>
}
