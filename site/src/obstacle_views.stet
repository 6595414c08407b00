// How a fallen tree or a closure is shown, wherever it appears.
import ../../src/obstacles { Obstacle }
import ./aging
import ./follow_up_buttons { FollowUpButtons }
import ./headings { place }
import ./report_views { Testimony }

pub view ObstacleBody(obstacle: Obstacle) {
  <div class="note">
    <p class="headline">
      <a href="/obstacles/{obstacle.id}"><strong>{headings.of_obstacle(obstacle)}</strong></a>
      <span class="muted">{place(obstacle.deciding.span)}</span>
      if aging.is_stale(obstacle.deciding) { <span class="badge">"Stale"</span> }
    </p>
    if obstacle.is_reported_open { <ReportedOpen/> }
    if not obstacle.first_remark.is_blank() {
      <p class="remark">
        <span class="muted">"First report: "</span><span>{obstacle.first_remark}</span>
      </p>
    }
    <Testimony report={obstacle.deciding}/>
    <p class="row"><FollowUpButtons obstacle={obstacle}/></p>
  </div>
}

pub view ReportedOpen() {
  <small class="warning">"Reported open, not confirmed by a ranger"</small>
}
