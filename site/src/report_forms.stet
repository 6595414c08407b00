// A form for each kind of report.
import text_search
import time { Date }
import widgets/combobox { Option }
import widgets/toasts
import ../../share/miles { Mile, Miles, Span }
import ../../share/water { Flow }
import ../../src/obstacles { Obstacle }
import ../../src/reports { Finding, Remark }
import ../../src/springs { Listing }
import ./day_keeper { DayKeeper }
import ./follow_up_forms { post_follow_up }
import ./layout { Field }

// `children` is the field that says which spring it is.
pub view WaterForm(today: Date, children: view(), on.post) {
  <DayKeeper form_id="water-form" today={today}>
    view content(day) {
      // allow(unchecked-edit): It adds a report, and only suggests today's date.
      <form
        id="water-form"
        on.submit={
          await post_water(form)
          form.reset()
          on.post()
        }
      >
        children()
        <fieldset name="flow" class="flows">
          <legend>"How was it?"</legend>
          <label class="is-flowing">
            <input type="radio" name="flow" value="flowing" required/>"Flowing"
          </label>
          <label class="is-dry"><input type="radio" name="flow" value="dry" required/>"Dry"</label>
        </fieldset>
        <LastFields day={day} example="About a liter a minute, cold and clear."/>
      </form>
    }
  </DayKeeper>
}

pub view SpringPicker(springs: List<Listing>) {
  var search = ""
  live options = springs
    .map(it => Option { value: it.id, label: "{it.details.name}, mile {it.details.mile}" })
    .filter(option => text_search.contains(option.label, @search))

  <div>
    <label>
      "Which spring?"
      <combobox.SearchableSelect
        name="spring_id"
        options={@options}
        placeholder="Type its name or mile"
        required
        on.search={@search = value}
      />
    </label>
  </div>
}

pub view FallenTreeForm(today: Date, on.post) {
  var typed_mile: Mile? = none

  <DayKeeper form_id="tree-form" today={today}>
    view content(day) {
      // allow(unchecked-edit): It adds a report, and only suggests today's date.
      <form
        id="tree-form"
        on.submit={
          await post_fallen_tree(form)
          on.post()
        }
      >
        <Field
          label="At mile"
          name="mile"
          inputmode="decimal"
          required
          on.input={@typed_mile = read_mile(value)}
        />
        <LastFields day={day} example="Chest high. Go round on the uphill side.">
          if @typed_mile is some(mile) {
            <SameTree mile={mile} on.post={on.post()}/>
          }
        </LastFields>
      </form>
    }
  </DayKeeper>
}

fn read_mile(text: Str) -> Mile? { Mile.of(try Miles.read(text.trim())) }

// Offers to post its form's day and note as a follow-up instead. Nothing waits for this query.
view SameTree(mile: Mile, on.post) {
  live nearest = Server.obstacles.tree_near(mile)
  var declined: Text? = none

  if @nearest is some(some(tree)) and @declined != tree.id {
    <div id="same-tree" class="alert stack offer" role="status">
      <p>
        "A tree has already been reported at mile {tree.deciding.span.south}. Is yours the same one?"
      </p>
      for i, remark in [tree.first_remark, tree.deciding.remark] if not remark.is_blank() key i {
        <p class="muted">"“{remark}”"</p>
      }
      <p class="row">
        <button
          type="button"
          on.click={
            await post_follow_up(tree.id, :still_there, form)
            await on.post()
          }
        >
          "Yes, post “Still there”"
        </button>
        <button type="button" on.click={@declined = tree.id}>"No, it's another"</button>
      </p>
    </div>
  }
}

pub view ClosureForm(today: Date, on.post) {
  <DayKeeper form_id="closure-form" today={today}>
    view content(day) {
      // allow(unchecked-edit): It adds a report, and only suggests today's date.
      <form
        id="closure-form"
        on.submit={
          await post_closure(form)
          on.post()
        }
      >
        <fieldset name="mile">
          <div class="fields">
            <Field label="From mile" name="first" inputmode="decimal" required/>
            <Field label="To mile" name="last" inputmode="decimal" required/>
          </div>
        </fieldset>
        <LastFields day={day} example="The bridge is out. Follow the road east."/>
      </form>
    }
  </DayKeeper>
}

pub view TipForm(today: Date, on.post) {
  <DayKeeper form_id="tip-form" today={today}>
    view content(day) {
      // allow(unchecked-edit): It adds a report, and only suggests today's date.
      <form
        id="tip-form"
        on.submit={
          await post_tip(form)
          on.post()
        }
      >
        <Field label="At mile" name="mile" inputmode="decimal" required/>
        <LastFields day={day} example="There's a sheltered camp behind the boulders."/>
      </form>
    }
  </DayKeeper>
}

view LastFields(day: Date, example: Str, children: view() = view() {}) {
  <Field label="Day that you saw it" name="seen_on" type="date" value={day} required/>
  <div>
    <label>
      "Note for the next hiker" <textarea name="remark" placeholder={example}></textarea>
    </label>
    <small class="hint">"Everyone on the board will see your name with this place and day."</small>
  </div>
  children()
  <footer><button class="primary">"Post the report"</button></footer>
}

fn post_water(spring_id: Text, flow: Flow, seen_on: Date, remark: Remark) {
  await post(:water(spring_id, flow), seen_on, remark)
}

fn post_fallen_tree(mile: Mile, seen_on: Date, remark: Remark) {
  await post(:fallen_tree(mile), seen_on, remark)
}

// Someone who is walking south gives the higher mile first.
fn post_closure(first: Mile, last: Mile, seen_on: Date, remark: Remark) {
  await post(:closure(Span.between(first, last)), seen_on, remark)
}

fn post_tip(mile: Mile, seen_on: Date, remark: Remark) { await post(:tip(mile), seen_on, remark) }

fn post(finding: Finding, seen_on: Date, remark: Remark) {
  _ = await Server.reports.post(finding, seen_on, remark)
  toasts.show("Thank you. Your report is on the board.", kind: :success)
}
