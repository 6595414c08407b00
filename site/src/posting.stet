// Reads a report's form and posts it. The report stops waiting once that has worked.
import calls
import time { Date }
import widgets/toasts
import ../../share/miles { Mile, Span }
import ../../share/water { Flow }
import ../../src/reports { DraftId, Finding, Remark, Verdict }
import ./sending { Particulars }
import ./stopping { until_stopped }
import ./unsent { Purpose }

// Whether the report has been sent, and the server hasn't yet said what became of it.
pub fn may_be_saved(purpose: Purpose) -> Bool {
  unsent.find(purpose) is some(report) and sending.is_unanswered(report.id)
}

// The `<form>` around a report's fields.
pub view PostingForm(purpose: Purpose, children: view(), on.post) {
  // A post can outlast its form, if the writer moves on while there's no signal.
  var is_form_closed = false

  task note_when_closed {
    on_exit(() => @is_form_closed = true)
    await until_stopped()
  }

  // allow(unchecked-edit): It adds a report, and only suggests the day.
  <form
    on.submit={
      match purpose {
        :water | :water_at(_) => await water(purpose, form)
        :fallen_tree => await fallen_tree(purpose, form)
        :closure => await closure(purpose, form)
        :tip => await tip(purpose, form)
        :follow_up(obstacle_id, verdict, _, _) =>
          await follow_up(purpose, obstacle_id, verdict, form)
      } catch refusal {
        // Its line says that it isn't sent, where a notice would stay even once it had been.
        if @is_form_closed and refusal.kind is :unreachable { return }
        fail refusal
      }

      on.post()
    }
  >
    children()
  </form>
}

// Stet checks and reads the fields that a function's parameters name, so each kind has its own.

fn water(purpose: Purpose, spring_id: Text, flow: Flow, seen_on: Date, remark: Remark) {
  if spring_id.is_empty() {
    fail calls.invalid("Choose one of the options.", field: "spring_id")
  }

  await post(purpose, :water(spring_id, flow), seen_on, remark)
}

fn fallen_tree(purpose: Purpose, mile: Mile, seen_on: Date, remark: Remark) {
  await post(purpose, :fallen_tree(mile), seen_on, remark)
}

// Someone who is walking south gives the higher mile first.
fn closure(purpose: Purpose, first: Mile, last: Mile, seen_on: Date, remark: Remark) {
  await post(purpose, :closure(Span.between(first, last)), seen_on, remark)
}

fn tip(purpose: Purpose, mile: Mile, seen_on: Date, remark: Remark) {
  await post(purpose, :tip(mile), seen_on, remark)
}

pub fn follow_up(
  purpose: Purpose,
  obstacle_id: Text,
  verdict: Verdict,
  seen_on: Date,
  remark: Remark,
) {
  draft_id = id_of(purpose)
  await sending.send(:follow_up(obstacle_id, verdict, Particulars { draft_id, seen_on, remark }))
  finish(draft_id)
}

fn post(purpose: Purpose, finding: Finding, seen_on: Date, remark: Remark) {
  draft_id = id_of(purpose)
  await sending.send(:report(finding, Particulars { draft_id, seen_on, remark }))
  finish(draft_id)
}

fn id_of(purpose: Purpose) -> DraftId {
  unsent.find(purpose)?.id else panic("a form that's filled in has been begun")
}

fn finish(id: Str) {
  unsent.forget(id)
  toasts.show("Thank you. Your report is on the board.", kind: :success)
}
