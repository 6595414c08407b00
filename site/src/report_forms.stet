// The form for a report of any kind, or a follow-up.
import calls
import text_search
import time { Date }
import widgets/combobox { Option }
import widgets/toasts
import ../../share/miles { Mile, Span }
import ../../share/water { Flow }
import ../../src/obstacles
import ../../src/reports { DraftId, Finding, Remark, Verdict }
import ../../src/springs { Listing }
import ./form_fields { ClosureFields, Field, MilesField }
import ./sending { Sighting }
import ./unsent { Entries, Subject }

// The springs that were last heard of, so that a report can be opened with no signal.
var springs: List<Option> = []

pub fn offer_springs(listed: [Listing]) { @springs = listed.map(option_for) }

pub fn option_for(spring: Listing) -> Option {
  Option { value: spring.id, label: "{spring.details.name}, mile {spring.details.mile}" }
}

// It starts from the subject's unsent report, or else suggests `day`. Any entry begins a report.
pub view ReportForm(
  subject: Subject,
  day: Date,
  heading: view() = view() {},
  buttons: view() = view() {},
  on.post,
) {
  live report = unsent.about(subject)
  live kept = @report?.entries else Entries { seen_on: day }

  // If a field changed a record or `unsent` itself, a reload wouldn't put its typing back.
  var spring = @kept.spring, flow = @kept.flow, mile = @kept.mile, last_mile = @kept.last_mile
  var seen_on = @kept.seen_on, remark = @kept.remark
  live entries = Entries {
    spring: @spring,
    flow: @flow,
    mile: @mile,
    last_mile: @last_mile,
    seen_on: @seen_on,
    remark: @remark,
  }

  // If it turns out to have been saved, a change made meanwhile would be lost with it. The page
  // itself holds the form that sent it.
  live is_on_its_way = @report is some(begun) and sending.is_on_its_way(begun.id)
  var is_locked = @is_on_its_way
  var is_gone = false

  task keep_the_entries {
    restart on @entries

    if @entries != @kept { unsent.keep(subject, day, @entries) }
  }

  task unlock {
    await until not @is_on_its_way
    @is_locked = false
  }

  task note_when_gone {
    on_exit(() => @is_gone = true)
    await until false
  }

  // allow(unchecked-edit): It adds a report, and only suggests the day.
  <form
    on.submit={
      match subject {
        :water | :water_at(_) => await post_water(subject, form)
        :fallen_tree => await post_fallen_tree(subject, form)
        :closure => await post_closure(subject, form)
        :tip => await post_tip(subject, form)
        :follow_up(obstacle_id, verdict, _) =>
          await post_follow_up(subject, obstacle_id, verdict, form)
      } catch refusal {
        // Its line says that it isn't sent, where a notice would stay even once it had been.
        if @is_gone and refusal.kind is :unreachable { return }
        fail refusal
      }

      on.post()
    }
  >
    heading()
    <fieldset class="stack" disabled={@is_locked}>
      match subject {
        :water => <SpringPicker words={edit @spring}/>
        :water_at(option) => <input type="hidden" name="spring_id" value={option.value}/>
        :fallen_tree | :tip => <MilesField label="At mile" name="mile" value={edit @mile} required/>
        :closure => <ClosureFields first={edit @mile} last={edit @last_mile}/>
        :follow_up(_, _, _) => {}
      }
      if subject is :water | :water_at(_) { <FlowChoice flow={edit @flow}/> }
      <Field label="Day that you saw it" name="seen_on" type="date" value={edit @seen_on} required/>
      <div>
        <label>
          "Note for the next hiker"
          <textarea name="remark" placeholder={example(subject)} value={edit @remark}></textarea>
        </label>
        <small class="hint">
          "Everyone on the board will see your name with this place and day."
        </small>
      </div>
    </fieldset>
    if @is_locked {
      <p class="alert" role="status">
        "This may already be on the board. You can change it or post it once the server has said."
      </p>
    } else if subject is :fallen_tree and miles.parse(@mile) is some(typed) {
      <SameTree mile={typed} on.post={on.post()}/>
    }
    <footer>
      if @report is some(begun) {
        <button type="button" class="ghost" on.click={unsent.forget(begun.id)}>"Cancel"</button>
      }
      buttons()
      <button class="primary" disabled={@is_locked}>"Post the report"</button>
    </footer>
  </form>
}

table example(subject: Subject) -> Str {
  :water or :water_at(_) => "About a liter a minute, cold and clear."
  :fallen_tree           => "Chest high. Go round on the uphill side."
  :closure               => "The bridge is out. Follow the road east."
  :tip                   => "There's a sheltered camp behind the boulders."
  :follow_up(_, _, _)    => ""
}

view SpringPicker(edit words: Text) {
  var search = ""
  var initial = option_named(@words)
  live options = @springs.filter(option => text_search.contains(option.label, @search))

  <div>
    <label>
      "Which spring?"
      <combobox.SearchableSelect
        name="spring_id"
        options={@options}
        initial={@initial}
        placeholder="Type its name or mile"
        required
        on.search={
          @search = value
          @words = value
        }
        on.change={@words = value}
      />
    </label>
  </div>
}

// Words that were only half typed have no spring's id.
fn option_named(words: Str) -> Option? {
  if words.is_empty() { return none }
  @springs.first_where(it => it.label == words) else Option { value: "", label: words }
}

view FlowChoice(edit flow: Flow?) {
  <fieldset name="flow" class="flows">
    <legend>"How was it?"</legend>
    <label class="is-flowing">
      <input
        type="radio"
        name="flow"
        value="flowing"
        required
        checked={@flow == Flow.flowing}
        on.change={@flow = Flow.flowing}
      />
      "Flowing"
    </label>
    <label class="is-dry">
      <input
        type="radio"
        name="flow"
        value="dry"
        required
        checked={@flow == Flow.dry}
        on.change={@flow = Flow.dry}
      />
      "Dry"
    </label>
  </fieldset>
}

// Offers to post its form's day and note as a follow-up instead. Nothing waits for this query.
view SameTree(mile: Mile, on.post) {
  live nearest = Server.obstacles.tree_near(mile)
  var declined: Text? = none

  if @nearest is some(some(tree)) and @declined != tree.id {
    <div id="same-tree" class="alert stack offer" role="status">
      <p>
        "A tree has already been reported at mile {tree.deciding.span.south}. Is yours the same one?"
      </p>
      for i, remark in [tree.first_remark, tree.deciding.remark] if not remark.is_blank() key i {
        <p class="muted">"“{remark}”"</p>
      }
      <p class="row">
        <button
          type="button"
          on.click={
            await post_follow_up(:fallen_tree, tree.id, :still_there, form)
            await on.post()
          }
        >
          "Yes, post “Still there”"
        </button>
        <button type="button" on.click={@declined = tree.id}>"No, it's another"</button>
      </p>
    </div>
  }
}

fn post_water(subject: Subject, spring_id: Text, flow: Flow, seen_on: Date, remark: Remark) {
  if spring_id.is_empty() {
    fail calls.invalid("Choose one of the options.", field: "spring_id")
  }

  await post(subject, :water(spring_id, flow), seen_on, remark)
}

fn post_fallen_tree(subject: Subject, mile: Mile, seen_on: Date, remark: Remark) {
  await post(subject, :fallen_tree(mile), seen_on, remark)
}

// Someone who is walking south gives the higher mile first.
fn post_closure(subject: Subject, first: Mile, last: Mile, seen_on: Date, remark: Remark) {
  await post(subject, :closure(Span.between(first, last)), seen_on, remark)
}

fn post_tip(subject: Subject, mile: Mile, seen_on: Date, remark: Remark) {
  await post(subject, :tip(mile), seen_on, remark)
}

fn post(subject: Subject, finding: Finding, seen_on: Date, remark: Remark) {
  draft_id = id_of(subject)
  await sending.send(:report(finding, Sighting { draft_id, seen_on, remark }))
  finish(draft_id)
}

fn post_follow_up(
  subject: Subject,
  obstacle_id: Text,
  verdict: Verdict,
  seen_on: Date,
  remark: Remark,
) {
  draft_id = id_of(subject)
  await sending.send(:follow_up(obstacle_id, verdict, Sighting { draft_id, seen_on, remark }))
  finish(draft_id)
}

fn id_of(subject: Subject) -> DraftId {
  unsent.about(subject)?.id else panic("a form that's filled in has been begun")
}

fn finish(id: Str) {
  unsent.forget(id)
  toasts.show("Thank you. Your report is on the board.", kind: :success)
}
