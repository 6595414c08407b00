// Stet keeps its own copy of what's typed in a form. After Back or a reload it types that in again,
// or else quotes it in a notice (`stet doc WEB.typing`). A report needs that only after a reload.
// At any other time unsent.stet has it, and Stet's copy could bring back a report that has since
// been changed, posted or canceled, or warn of a loss that hasn't happened.
//
// These four workarounds keep the two apart. They were found by trial, and src/unsent.tests and
// src/reports.tests check them.
// 1. Each field in `ReportFields` has a var of its own. If it changed a record, or `unsent` itself,
//    a reload would only quote its typing.
// 2. A screen's form goes while `is_following_link`, so that Stet has nothing to bring back.
// 3. A screen's form has a `form_key`, so that Stet doesn't put typing in the wrong day's form.
// 4. After a post, a screen leaves by `leave_after_post`, so that Stet quotes no other form.
import router
import time { Date }
import ./stopping { until_stopped }
import ./unsent { Purpose }

// This is only true while the next screen waits for its data. So every screen has to await a query,
// even one that could do without.
pub live is_following_link = router.url != router.shown_url()

// A form starts over when its key changes, and Stet only puts typing back under the same key. With
// the day in it, a reload on a later day quotes what was typed, and doesn't redate it.
pub helper form_key(purpose: Purpose, day: Date) {
  // Counting these empties the form after each. The report's id wouldn't do, since that comes with
  // the first entry, and the form would start over under the writer's hands.
  var posted_or_canceled = 0
  pub live text = "{day} {@posted_or_canceled}"

  task count_reports {
    run while unsent.find(purpose) is not none

    on_exit(() => @posted_or_canceled += 1)
    await until_stopped()
  }
}

// This leaves in an event of its own. If it were part of the post, Stet would warn that the typing
// in the screen's other forms is lost.
pub action leave_after_post() {
  skip if running

  await sleep(0s)
  router.push("/reports")
}
