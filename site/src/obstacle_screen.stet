// One fallen tree or closure, with its history.
import ../../src/obstacles
import ../../src/reports
import ./aging
import ./last_news { NewsFrom }
import ./layout { Shell }
import ./obstacle_views { ObstacleBody }
import ./report_views { ReportList, ReportMarker }

view ObstacleScreen(id: Text, cursor: Text = "") at "/obstacles/{id}" in Shell {
  live heard = await Server.obstacles.one(id)
  live history = await Server.reports.about_obstacle(id, cursor)
  live obstacle = @heard.map(it => aging.obstacle_on(it, last_news.today))

  <title>"History"</title>
  <NewsFrom day={aging.heard_on(@heard?.deciding)}/>
  <header><h1>"History"</h1><a class="button" href="/obstacles">"Trees and closures"</a></header>
  if @obstacle is some(obstacle) {
    <div class="card short-form standing">
      <ReportMarker report={obstacle.deciding}/>
      <ObstacleBody obstacle={obstacle}/>
    </div>
  } else {
    <p class="alert">"This is off the board, since no standing report says that it was there."</p>
  }
  <section>
    <h2>"What people have seen"</h2>
    <ReportList reports={@history.reports} empty="There are no standing reports of it."/>
    if @history.next is some(next) { <a href="/obstacles/{id}?cursor={next}">"Older reports"</a> }
    <small class="hint">
      "The latest report decides. On one day a ranger's comes first, and then “Still there”. "
      "Only a ranger can clear a closure that a ranger has reported or confirmed."
    </small>
  </section>
}
