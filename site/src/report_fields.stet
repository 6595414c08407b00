// The fields of a report's form, which keep whatever is entered as an unsent report.
import text_search
import time { Date }
import widgets/combobox { Option }
import ../../share/water { Flow }
import ../../src/springs { Listing }
import ./form_fields { ClosureEnds, Field, FromMile, MilesField, ToMile }
import ./unsent { Entries, Purpose }

// The springs that were last heard of, so that a report can be opened with no signal.
var springs: List<Option> = []

pub fn offer_springs(listed: [Listing]) { @springs = listed.map(option_for) }

pub fn option_for(spring: Listing) -> Option {
  Option { value: spring.id, label: "{spring.details.name}, mile {spring.details.mile}" }
}

// Any entry begins a report, for `day`.
pub view ReportFields(purpose: Purpose, day: Date, ...fieldset) {
  live kept = unsent.find(purpose)?.entries else Entries { seen_on: day }

  // Each field needs a var of its own, for the reason in kept_typing.stet.
  var spring = @kept.spring, flow = @kept.flow, mile = @kept.mile, last_mile = @kept.last_mile
  var seen_on = @kept.seen_on, remark = @kept.remark
  live entries = Entries {
    spring: @spring,
    flow: @flow,
    mile: @mile,
    last_mile: @last_mile,
    seen_on: @seen_on,
    remark: @remark,
  }

  task keep_the_entries {
    restart on @entries

    if @entries != @kept { unsent.keep(purpose, day, @entries) }
  }

  <fieldset class="stack" ...>
    match purpose {
      :water => <SpringPicker words={edit @spring}/>
      :water_at(option) => <input type="hidden" name="spring_id" value={option.value}/>
      :fallen_tree | :tip => <MilesField label="At mile" name="mile" value={edit @mile} required/>
      :closure => <ClosureEnds>
        <FromMile value={edit @mile}/><ToMile value={edit @last_mile}/>
      </ClosureEnds>
      :follow_up(_, _, _, _) => {}
    }
    if purpose is :water | :water_at(_) { <FlowChoice flow={edit @flow}/> }
    <Field label="Day that you saw it" name="seen_on" type="date" value={edit @seen_on} required/>
    <div>
      <label>
        "Note for the next hiker"
        <textarea name="remark" placeholder={example(purpose)} value={edit @remark}></textarea>
      </label>
      <small class="hint">
        "Everyone on the board will see your name with this place and day."
      </small>
    </div>
  </fieldset>
}

table example(purpose: Purpose) -> Str {
  :water or :water_at(_) => "About a liter a minute, cold and clear."
  :fallen_tree           => "Chest high. Go round on the uphill side."
  :closure               => "The bridge is out. Follow the road east."
  :tip                   => "There's a sheltered camp behind the boulders."
  :follow_up(_, _, _, _) => ""
}

view SpringPicker(edit words: Text) {
  var search = ""
  var initial = option_named(@words)
  live options = @springs.filter(option => text_search.contains(option.label, @search))

  <div>
    <label>
      "Which spring?"
      <combobox.SearchableSelect
        name="spring_id"
        options={@options}
        initial={@initial}
        placeholder="Type its name or mile"
        required
        on.search={
          @search = value
          @words = value
        }
        on.change={@words = value}
      />
    </label>
  </div>
}

// Words that were only half typed have no spring's id.
fn option_named(words: Str) -> Option? {
  if words.is_empty() { return none }
  @springs.first_where(it => it.label == words) else Option { value: "", label: words }
}

view FlowChoice(edit flow: Flow?) {
  <fieldset name="flow" class="flows">
    <legend>"How was it?"</legend>
    <label class="is-flowing">
      <input
        type="radio"
        name="flow"
        value="flowing"
        required
        checked={@flow == Flow.flowing}
        on.change={@flow = Flow.flowing}
      />
      "Flowing"
    </label>
    <label class="is-dry">
      <input
        type="radio"
        name="flow"
        value="dry"
        required
        checked={@flow == Flow.dry}
        on.change={@flow = Flow.dry}
      />
      "Dry"
    </label>
  </fieldset>
}
