// Every spring on the trail.
import fields
import icons { Icon }
import extra/data_table { DataTable }
import ../../share/miles { Miles }
import ../../src/account
import ../../src/springs { Listing }
import ../../src/trail
import ./layout { NoTrailYet, Shell }
import ./spring_forms { AddSpring }

view SpringsScreen() at "/springs" in Shell {
  live details = await Server.trail.details()
  live listed = await Server.springs.list()
  live is_ranger = await Server.account.is_ranger()
  var is_adding = false

  <title>"Springs"</title>
  if @details is some(known) {
    <header>
      <hgroup>
        <h1>"Springs"</h1>
        <p>"{known.length} miles from {known.south_end} to {known.north_end}"</p>
      </hgroup>
      if @is_ranger {
        <button class="primary" on.click={@is_adding = true}>
          <Icon name={icons.plus}/>"Add a spring"
        </button>
      }
    </header>
    if @listed.is_empty() {
      <p class="empty">"The rangers haven't listed any springs yet."</p>
    } else {
      <SpringTable listed={@listed}/>
    }
    if @is_ranger { <Unlisted/> }
    if @is_adding { <AddSpring on.close={@is_adding = false}/> }
  } else {
    <NoTrailYet/>
  }
}

data SpringRow { id: Text, name: Text, mile: Miles }

SpringRow is fields.Fields

view SpringTable(listed: List<Listing>) {
  live rows =
    listed.map(it => SpringRow { id: it.id, name: it.details.name, mile: it.details.mile })
  live columns = [data_table.column("name", "Spring"), data_table.column("mile", "Mile")]
  live table = data_table.table(@rows, row => row.id, @columns, default_sort: "mile")

  <DataTable table={@table} label="Listed springs">
    view cell(row, field) {
      match field {
        "name" => <a class="row-link" href="/springs/{row.id}">{row.name}</a>
        else => "{@table.cell_text(row, field)}"
      }
    }
  </DataTable>
}

view Unlisted() {
  live unlisted = Server.springs.unlisted()

  if @unlisted is some(found) and not found.is_empty() {
    <section>
      <h2>"No longer listed"</h2>
      <ul class="list">
        for spring in found {
          <li>
            <a href="/springs/{spring.id}">{spring.details.name}</a>
            <span class="muted">"Mile {spring.details.mile}"</span>
          </li>
        }
      </ul>
    </section>
  }
}
