// The dialogs in which a ranger lists a spring or corrects one.
import editing { Draft }
import widgets/dialog
import ../../src/springs { Details, Listing }
import ./form_fields { Field, MilesField }

pub view AddSpring(on.close) {
  var draft = Draft<Details>.blank()

  <dialog.Dialog aria-label="New spring" on.close={on.close()}>
    <form
      edits={edit @draft}
      key={1}
      on.submit={
        _ = await Server.springs.add(form)
        on.close()
      }
    >
      <h2>"List a spring"</h2>
      <SpringFields spring={edit @draft} on.cancel={on.close()}/>
    </form>
  </dialog.Dialog>
}

pub view PasteSprings(on.close) {
  <dialog.Dialog aria-label="New springs" on.close={on.close()}>
    <form
      on.submit={
        await Server.springs.add_many(form)
        on.close()
      }
    >
      <h2>"List several springs"</h2>
      <div>
        <label>
          "One spring to a row"
          <textarea
            name="pasted"
            class="pasted"
            placeholder="24.2, Willow Seep, Below the switchback"
            required
          ></textarea>
        </label>
        <small class="hint">
          "Give its mile, its name and any directions. You can paste those columns from a spreadsheet."
        </small>
      </div>
      <footer>
        <button type="button" on.click={on.close()}>"Cancel"</button>
        <button class="primary">"Add them all"</button>
      </footer>
    </form>
  </dialog.Dialog>
}

pub view EditSpring(spring: Listing, on.close) {
  var draft = Draft.of(spring.details)

  <dialog.Dialog aria-label="Edit the spring" on.close={on.close()}>
    <form
      edits={edit @draft}
      key={spring.id}
      on.submit={
        await Server.springs.change(spring.id, form)
        on.close()
      }
    >
      <h2>"Edit the spring"</h2>
      <SpringFields spring={edit @draft} on.cancel={on.close()}/>
    </form>
  </dialog.Dialog>
}

view SpringFields(edit spring: Draft<Details>, on.cancel) {
  <div class="fields">
    <Field label="Name" value={edit @spring.name} required autofocus/>
    <MilesField label="At mile" value={edit @spring.mile} required/>
  </div>
  <label>"How to find it" <textarea value={edit @spring.directions}></textarea></label>
  <footer>
    <button type="button" on.click={on.cancel()}>"Cancel"</button>
    <button class="primary">"Save"</button>
  </footer>
}
