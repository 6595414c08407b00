// One spring.
import calls
import widgets/dialog
import ../../src/account
import ../../src/springs { Listing }
import ./layout { Shell }
import ./spring_forms { EditSpring }

view SpringScreen(id: Text) at "/springs/{id}" in Shell {
  live spring = await Server.springs.one(id)
  live is_ranger = await Server.account.is_ranger()
  live details = @spring.details

  <title>{@details.name}</title>
  <header>
    <hgroup><h1>{@details.name}</h1><p>"Mile {@details.mile}"</p></hgroup>
    if @is_ranger { <RangerButtons spring={@spring}/> }
  </header>
  if not @details.directions.is_blank() { <p>{@details.directions}</p> }
  if not @spring.is_listed {
    <p class="alert warning">"The rangers no longer list this spring, so don't count on it."</p>
  }
}

view RangerButtons(spring: Listing) {
  live decision = calls.deciding_on(spring)
  var is_editing = false

  <button on.click={@is_editing = true}>"Edit"</button>
  if spring.is_listed {
    <button
      on.click={
        detail = "It will no longer count as water for anyone."
        if await dialog.confirm("Unlist {spring.details.name}?", detail, accept: "Unlist it") {
          await Server.springs.set_listed(@decision.seen, false)
        }
      }
    >
      "Unlist"
    </button>
  } else {
    <button on.click={await Server.springs.set_listed(@decision.seen, true)}>
      "List it again"
    </button>
  }
  if @is_editing {
    <EditSpring key={spring.id} spring={spring} on.close={@is_editing = false}/>
  }
}
