// Every tree and closure that hasn't been cleared, for a crew to plan its work by.
import fields
import extra/data_table { DataTable }
import ../../share/miles { Miles }
import ../../src/obstacles { Obstacle }
import ./aging
import ./headings
import ./last_news { NewsFrom }
import ./layout { Shell }
import ./obstacle_views { ReportedOpen }
import ./report_views { age }

view ObstaclesScreen(edit only_open: Bool = false) at "/obstacles" in Shell {
  live heard = await Server.obstacles.uncleared()
  live listed = @heard
    .filter(it => it.is_reported_open or not @only_open)
    .map(it => aging.obstacle_on(it, last_news.today))

  <title>"Trees and closures"</title>
  <NewsFrom day={aging.heard_on(@heard.first()?.deciding)}/>
  <header>
    <hgroup><h1>"Trees and closures"</h1><p>"All that haven't been cleared, by mile"</p></hgroup>
  </header>
  <label>
    <input type="checkbox" checked={edit @only_open}/>"Only closures that are reported open"
  </label>
  if not @listed.is_empty() {
    <ObstacleTable listed={@listed}/>
  } else if @only_open {
    <p class="empty">"No closure is reported open."</p>
  } else {
    <p class="empty">"There are no fallen trees or closures to clear."</p>
  }
}

data ObstacleRow {
  id: Text,
  title: Text,
  mile: Miles,
  north: Miles,
  remarks: Text,
  days_old: Int,
  is_stale: Bool,
  is_reported_open: Bool,
}

ObstacleRow is fields.Fields

fn ObstacleRow.new(obstacle: Obstacle) -> ObstacleRow {
  Obstacle { id, deciding, first_remark, is_reported_open, .. } = obstacle
  ObstacleRow {
    id,
    title: headings.of_obstacle(obstacle),
    mile: deciding.span.south,
    north: deciding.span.north,
    remarks: [first_remark, deciding.remark].filter(it => not it.is_blank()).join(" · "),
    days_old: deciding.days_old,
    is_stale: aging.is_stale(deciding),
    is_reported_open,
  }
}

view ObstacleTable(listed: List<Obstacle>) {
  live rows = listed.map(obstacle => ObstacleRow(obstacle))
  live columns = [
    data_table.column("title", "What", cell_class: "wrap"),
    data_table.column("mile", "Mile"),
    data_table.column("remarks", "Notes", sortable: false, cell_class: "wrap"),
    data_table.column("days_old", "Last seen", searchable: false),
  ]
  live table = data_table.table(@rows, row => row.id, @columns, default_sort: "mile")

  <DataTable table={@table} label="Uncleared trees and closures">
    view cell(row, field) {
      match field {
        "title" => {
          <a class="row-link" href="/obstacles/{row.id}">{row.title}</a>
          if row.is_reported_open { <div><ReportedOpen/></div> }
        }
        "mile" => if row.north == row.mile { "{row.mile}" } else { "{row.mile} to {row.north}" }
        "days_old" => {
          "{age(row.days_old)}"
          if row.is_stale { " " <span class="badge">"Stale"</span> }
        }
        else => "{@table.cell_text(row, field)}"
      }
    }
  </DataTable>
}
