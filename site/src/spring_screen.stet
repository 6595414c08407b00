// One spring, with its reports and a form for the next one.
import calls
import widgets/dialog
import ../../src/account
import ../../src/conditions
import ../../src/reports
import ../../src/springs { Listing }
import ../../src/trail
import ./aging
import ./last_news { NewsFrom }
import ./layout { Shell }
import ./report_fields { option_for }
import ./report_views { ReportList }
import ./spring_forms { EditSpring }
import ./spring_views { StatusBadges, reason }
import ./unsent_views { FormOnScreen }

view SpringScreen(id: Text, cursor: Text = "") at "/springs/{id}" in Shell {
  live heard = await Server.conditions.one(id)
  live history = await Server.reports.about_spring(id, cursor)
  live today = await Server.trail.today()
  live is_ranger = await Server.account.is_ranger()
  live condition = aging.condition_on(@heard, last_news.today)
  live spring = @condition.spring
  live details = @spring.details

  <title>{@details.name}</title>
  <NewsFrom day={aging.heard_on(@heard.latest)}/>
  <header>
    <hgroup><h1>{@details.name}</h1><p>"Mile {@details.mile}"</p></hgroup>
    if @is_ranger { <RangerButtons spring={@spring}/> }
  </header>
  <div class="stack">
    if @spring.is_listed {
      <p class="judgment">
        <StatusBadges status={@condition.status} is_in_closure={@condition.is_in_closure}/>
        " {reason(@condition)}"
      </p>
    } else {
      <p class="alert warning">"The rangers no longer list this spring, so don't count on it."</p>
    }
    if not @details.directions.is_blank() { <p class="muted">{@details.directions}</p> }
  </div>
  <div class="columns">
    if @spring.is_listed {
      <section>
        <h2>"Have you been here?"</h2>
        <FormOnScreen
          key={option_for(@spring).label}
          purpose={:water_at(option_for(@spring))}
          today={@today}
          on.post={}
        />
      </section>
    }
    <section class="wide">
      <h2>"What people have seen"</h2>
      <ReportList reports={@history.reports} empty="There are no reports of this spring."/>
      if @history.next is some(next) { <a href="/springs/{id}?cursor={next}">"Older reports"</a> }
      <small class="hint">
        "The latest report decides. If two from that day disagree, the spring counts as dry."
      </small>
    </section>
  </div>
}

view RangerButtons(spring: Listing) {
  live decision = calls.deciding_on(spring)
  var is_editing = false

  <button on.click={@is_editing = true}>"Edit"</button>
  if spring.is_listed {
    <button
      on.click={
        detail = "It will no longer count as water for anyone."
        if await dialog.confirm("Unlist {spring.details.name}?", detail, accept: "Unlist it") {
          await Server.springs.set_listed(@decision.seen, false)
        }
      }
    >
      "Unlist"
    </button>
  } else {
    <button on.click={await Server.springs.set_listed(@decision.seen, true)}>
      "List it again"
    </button>
  }
  if @is_editing {
    <EditSpring key={spring.id} spring={spring} on.close={@is_editing = false}/>
  }
}
