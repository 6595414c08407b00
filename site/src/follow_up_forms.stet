// Saying whether a tree or a closure is still there. A follow-up may wait days for a signal, while
// its note moves or goes, so it's kept here and not with that note.
import time { Date }
import widgets/dialog
import widgets/toasts
import ../../src/obstacles { Obstacle }
import ../../src/reports { Remark, Verdict }
import ./aging
import ./report_views { follow_up_headline, place, subject_of }

data Unsent {
  key id: Text,
  obstacle_id: Text,
  verdict: Verdict,
  title: Text,
  seen_on: Date?,
  remark: Text = "",
}

var unsent: List<Unsent> = []
var open_id: Text? = none

// `obstacle` has been aged to the screen's day, which is the one that a follow-up suggests.
pub view FollowUpButtons(obstacle: Obstacle) {
  for verdict in Verdict.all {
    label = if verdict is :cleared { "Cleared" } else { "Still there" }
    <button
      class="small verdict-button"
      aria-label="{label}: {subject_of(obstacle.deciding)}, {place(obstacle.deciding.span)}"
      on.click={begin(obstacle, verdict)}
    >
      {label}
    </button>
  }
}

fn begin(obstacle: Obstacle, verdict: Verdict) {
  (id, report) = ("{obstacle.id} {verdict.name}", obstacle.deciding)
  if not @unsent.any(it => it.id == id) {
    @unsent.push(Unsent {
      id,
      obstacle_id: obstacle.id,
      verdict,
      title: "{follow_up_headline(report.finding, verdict)}, {place(report.span)}",
      seen_on: aging.heard_on(report),
    })
  }

  @open_id = id
}

pub view UnsentFollowUps() {
  for follow_up in @unsent if @open_id != follow_up.id {
    <p class="alert row unsent">
      <span>"Not sent yet. {follow_up.title}"</span>
      <button class="small" aria-label="Open {follow_up.title}" on.click={@open_id = follow_up.id}>
        "Open"
      </button>
    </p>
  }
}

pub view OpenFollowUp() {
  for i, follow_up in @unsent if @open_id == follow_up.id {
    <FollowUpDialog follow_up={edit @unsent[i]}/>
  }
}

view FollowUpDialog(edit follow_up: Unsent) {
  <dialog.Dialog aria-label="Follow-up" on.close={@open_id = none}>
    // allow(unchecked-edit): It adds a report, and only suggests the day.
    <form on.submit={await send(@follow_up, form)}>
      <h2>{@follow_up.title}</h2>
      <label>
        "Day that you saw it"
        <input name="seen_on" type="date" value={edit @follow_up.seen_on} required/>
      </label>
      <div>
        <label>
          "Note for the next hiker"
          <textarea name="remark" value={edit @follow_up.remark}></textarea>
        </label>
        <small class="hint">
          "Everyone on the board will see your name with this place and day."
        </small>
      </div>
      <footer>
        <button type="button" class="ghost" on.click={forget(@follow_up.id)}>"Cancel"</button>
        <button type="button" on.click={@open_id = none}>"Keep for later"</button>
        <button class="primary">"Post the report"</button>
      </footer>
    </form>
  </dialog.Dialog>
}

fn send(follow_up: Unsent, seen_on: Date, remark: Remark) {
  await post_follow_up(follow_up.obstacle_id, follow_up.verdict, seen_on, remark)
  forget(follow_up.id)
}

fn forget(id: Str) { @unsent.retain(it => it.id != id) }

pub fn post_follow_up(obstacle_id: Text, verdict: Verdict, seen_on: Date, remark: Remark) {
  _ = await Server.obstacles.follow_up(obstacle_id, verdict, seen_on, remark)
  toasts.show("Thank you. Your report is on the board.", kind: :success)
}
