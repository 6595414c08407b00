// Where a hiker says where they are.
import calls { Edit }
import editing { Draft }
import icons { Icon }
import ../../share/walks { Walk }
import ../../src/positions
import ../../src/trail { Details }
import ./form_fields { Field, MilesField }

pub view PositionForm(saved: Walk?, trail: Details, on.close) {
  var draft = Draft.of(saved)

  <form
    edits={edit @draft}
    key={1}
    data-never-store=""
    on.submit={
      await Server.positions.save(form)
      on.close()
    }
  >
    <div class="fields">
      <MilesField
        label="Your mile"
        placeholder="0 to {trail.length}"
        value={edit @draft.mile}
        required
      />
      <MilesField label="Miles a day" value={edit @draft.pace} required/>
      <Field label="Days to look ahead" inputmode="numeric" value={edit @draft.days} required/>
    </div>
    <fieldset>
      <legend>"Which way?"</legend>
      <label>
        <input type="radio" value="northbound" checked={edit @draft.direction}/>
        "North to {trail.north_end}"
      </label>
      <label>
        <input type="radio" value="southbound" checked={edit @draft.direction}/>
        "South to {trail.south_end}"
      </label>
    </fieldset>
    <p class="muted">
      <Icon name={icons.lock}/>" Only you can see this. Not even the rangers can."
    </p>
    <footer>
      if saved is not none {
        <button
          type="button"
          class="ghost"
          on.click={
            _ = await Server.positions.save(Edit.of(saved, none))
            on.close()
          }
        >
          "Forget my position"
        </button>
        <button type="button" on.click={on.close()}>"Cancel"</button>
      }
      <button class="primary">"Look ahead"</button>
    </footer>
  </form>
}
