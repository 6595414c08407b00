// Every spring on the trail.
import fields
import icons { Icon }
import extra/data_table { DataTable }
import ../../share/miles { Miles }
import ../../share/water { Status }
import ../../src/account
import ../../src/conditions { Condition }
import ../../src/springs
import ../../src/strips
import ../../src/trail
import ./aging
import ./carry_views { stop_name }
import ./last_news { NewsFrom }
import ./layout { Shell }
import ./report_views { age }
import ./spring_forms { AddSpring, PasteSprings }
import ./spring_views { StatusBadges }
import ./strip_chart { StripChart }

view SpringsScreen() at "/springs" in Shell {
  live details = await Server.trail.details()
  live heard_listed = await Server.conditions.all()
  live heard_strip = await Server.strips.whole_trail()
  live is_ranger = await Server.account.is_ranger()
  live listed = @heard_listed.map(it => aging.condition_on(it, last_news.today))
  live strip = aging.whole_trail_on(@heard_strip, last_news.today)
  var is_adding = false
  var is_pasting = false

  known = @details else return

  <title>"Springs"</title>
  <NewsFrom day={@heard_strip.survey().calendar.today}/>
  <NewsFrom day={@heard_listed.filter_map(it => aging.heard_on(it.latest)).first()}/>
  <header>
    <hgroup>
      <h1>"Springs"</h1>
      <p>"{known.length} miles from {known.south_end} to {known.north_end}"</p>
    </hgroup>
    if @is_ranger {
      <button on.click={@is_pasting = true}>"Paste a list"</button>
      <button class="primary" on.click={@is_adding = true}>
        <Icon name={icons.plus}/>"Add a spring"
      </button>
    }
  </header>
  if @listed.is_empty() {
    <p class="empty">"The rangers haven't listed any springs yet."</p>
  } else {
    if @strip.carries.first_where(it => it.is_longest) is some(longest) {
      <p id="longest-stretch">
        "The trail's longest dry stretch today is "
        <strong>"{longest.length} mi"</strong>
        ", from {stop_name(longest.from)} to {stop_name(longest.to)}. "
        <button class="link" on.click={Window.scroll_into_view("longest-arch")}>"Show me"</button>
      </p>
    }
    <StripChart strip={@strip}/>
    <SpringTable listed={@listed}/>
  }
  if @is_ranger { <Unlisted/> }
  if @is_pasting { <PasteSprings on.close={@is_pasting = false}/> }
  if @is_adding { <AddSpring on.close={@is_adding = false}/> }
}

data SpringRow {
  id: Text,
  name: Text,
  mile: Miles,
  status: Status,
  is_in_closure: Bool,
  days_old: Int?,
  remark: Text,
}

SpringRow is fields.Fields

fn SpringRow.new(condition: Condition) -> SpringRow {
  Condition { spring, status, latest, is_in_closure } = condition
  SpringRow {
    id: spring.id,
    name: spring.details.name,
    mile: spring.details.mile,
    status,
    is_in_closure,
    days_old: latest?.days_old,
    remark: latest?.remark else "",
  }
}

view SpringTable(listed: List<Condition>) {
  live rows = listed.map(condition => SpringRow(condition))
  live columns = [
    data_table.column("name", "Spring", cell_class: "wrap"),
    data_table.column("mile", "Mile"),
    data_table.column("status", "Status", filter: true, cell_class: "card-top"),
    data_table.column("remark", "Latest note", sortable: false, cell_class: "wrap wide-only"),
    data_table.column("days_old", "Last seen", searchable: false),
  ]
  live table = data_table.table(@rows, row => row.id, @columns, default_sort: "mile")

  <DataTable table={@table} label="Listed springs">
    view cell(row, field) {
      match field {
        "name" => <a class="row-link" href="/springs/{row.id}">{row.name}</a>
        "status" => <StatusBadges status={row.status} is_in_closure={row.is_in_closure}/>
        "days_old" => "{row.days_old.map(age) else "never"}"
        else => "{@table.cell_text(row, field)}"
      }
    }
  </DataTable>
}

view Unlisted() {
  live unlisted = Server.springs.unlisted()

  if @unlisted is some(found) and not found.is_empty() {
    <section>
      <h2>"No longer listed"</h2>
      <ul class="list">
        for spring in found {
          <li>
            <a href="/springs/{spring.id}">{spring.details.name}</a>
            <span class="muted">"Mile {spring.details.mile}"</span>
          </li>
        }
      </ul>
    </section>
  }
}
