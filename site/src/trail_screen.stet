// Where a ranger describes the trail. Anyone else is refused the time zones, and gets the error
// page.
import editing { Draft }
import text_search
import widgets/combobox { Option }
import widgets/toasts
import ../../src/trail
import ./form_fields { Field, MilesField }
import ./layout { Shell }

view TrailScreen() at "/trail" in Shell {
  live details = await Server.trail.details()
  live zones = await Server.trail.time_zones()
  var draft = Draft.of(@details)
  var zone_search = ""
  live zone_options =
    @zones.map(zone_option).filter(option => text_search.contains(option.label, @zone_search))

  <title>"The trail"</title>
  <header>
    <hgroup><h1>"The trail"</h1><p>"Miles are counted from the south end."</p></hgroup>
  </header>
  <form
    class="card short-form"
    edits={edit @draft}
    key={1}
    on.submit={
      await Server.trail.describe(form)
      toasts.show("The trail is saved.", kind: :success)
    }
  >
    <Field label="Trail name" value={edit @draft.name} required/>
    <div class="fields">
      <Field label="South end" value={edit @draft.south_end} required/>
      <Field label="North end" value={edit @draft.north_end} required/>
    </div>
    <MilesField label="Length in miles" value={edit @draft.length} required/>
    <Field
      label="Days that a report stays fresh"
      hint="After that, its spring is unknown. Shorten this when springs are drying up fast."
      inputmode="numeric"
      value={edit @draft.fresh_days}
      required
    />
    <div>
      <label>
        "Time zone"
        <combobox.SelectField
          value={edit @draft.time_zone}
          options={@zone_options}
          saved={@details?.time_zone.map(zone_option)}
          placeholder="Type a nearby city"
          on.search={@zone_search = value}
        />
      </label>
      <small class="hint">"It decides what day it is on the trail."</small>
    </div>
    <footer><button class="primary">"Save the trail"</button></footer>
  </form>
}

fn zone_option(name: Text) -> Option { Option { value: name, label: name.replace("_", " ") } }
