// Sends a report, a follow-up or a correction, and finds out whether it was saved, however long
// that takes. Stet's own check only lasts for a day, and holds up every link meanwhile.
import calls { CallError }
import tab
import time { Date }
import ../../share/miles { Span }
import ../../src/corrections
import ../../src/obstacles
import ../../src/reports { DraftId, Finding, Remark, Verdict }

// What every report and follow-up is sent with.
pub data Particulars { draft_id: DraftId, seen_on: Date, remark: Remark }

pub type Change =
  | report(Finding, Particulars)
  | follow_up(obstacle_id: Text, verdict: Verdict, particulars: Particulars)
  | correction(id: Text, span: Span)

data Delivery { number: Int, change: Change }

var deliveries: List<Delivery> = []
var refusals = Map<Int, CallError>()
var last_number = 0

// Returns once the change is saved, and fails only if it wasn't.
pub fn send(change: Change) {
  @last_number += 1
  number = @last_number
  @deliveries.push(Delivery { number, change })
  await until not @deliveries.any(it => it.number == number)
  if @refusals.swap_remove(number) is some(refusal) { fail refusal }
}

pub fn is_unanswered(draft_id: Str) -> Bool {
  @deliveries.any(
    it => it.change is :report(_, particulars) | :follow_up(_, _, particulars)
      and particulars.draft_id == draft_id
  )
}

// If a form's handler made the call, the page would show its doubt as an error, caught or not.
task start_deliveries {
  restart on @last_number

  for delivery in @deliveries { deliver(delivery.number, delivery.change) }
}

action deliver(number: Int, change: Change) {
  skip if running for number

  await save(change) catch refusal { @refusals[number] = refusal }
  @deliveries.retain(it => it.number != number)
}

fn save(change: Change) {
  await calls.with_timeout(30s, () => await call(change)) catch error {
    if error.kind is not :uncertain { fail error }
    if not await find_out(change) {
      fail calls.unreachable("That didn't get through, and wasn't saved. Please try again.")
    }
  }
}

fn call(change: Change) {
  _ = match change {
    :report(finding, it) => await Server.reports.post(finding, it.seen_on, it.remark, it.draft_id)
    :follow_up(id, verdict, it) =>
      await Server.obstacles.follow_up(id, verdict, it.seen_on, it.remark, it.draft_id)
    :correction(id, span) => await Server.corrections.correct_mile(id, span)
  }
}

// Asks until there's an answer, which may first take a signal, or signing in again.
fn find_out(change: Change) -> Bool {
  loop {
    await until tab.visible and tab.online
    return (await was_saved(change)) catch _ {
      await sleep(5s)
      continue
    }
  }
}

fn was_saved(change: Change) -> Bool {
  match change {
    :report(_, it) | :follow_up(_, _, it) => await Server.reports.has_posted(it.draft_id)
    :correction(id, span) => await Server.corrections.has_corrected(id, span)
  }
}
