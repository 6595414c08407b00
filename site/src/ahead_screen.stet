// The first screen, which has what a hiker will come to in the next few days.
import icons { Icon }
import widgets/dialog
import ../../src/positions { Saved }
import ../../src/trail { Details }
import ./layout { NoTrailYet, Shell }
import ./position_form { PositionForm }
import ./report_views { age }

view AheadScreen() at "/" in Shell {
  live details = await Server.trail.details()
  live position = await Server.positions.mine()

  <title>"The trail ahead"</title>
  match (@details, @position) {
    (none, _) => <NoTrailYet/>
    (some(described), none) => <FirstVisit trail={described}/>
    (some(described), some(saved)) => <Heading saved={saved} trail={described}/>
  }
}

view FirstVisit(trail: Details) {
  <header>
    <hgroup>
      <h1>"Where are you?"</h1>
      <p>
        "We'll put the notes in the order that you'll pass them, and find your longest dry stretch."
      </p>
    </hgroup>
  </header>
  <div class="card short-form"><PositionForm saved={none} trail={trail} on.close={}/></div>
}

view Heading(saved: Saved, trail: Details) {
  var is_editing = false

  walk = saved.walk
  (way, goal) = if walk.direction is :northbound {
    ("North", trail.north_end)
  } else {
    ("South", trail.south_end)
  }

  <header>
    <hgroup>
      <h1>"{way} from mile {walk.mile}"</h1>
      <p>"{walk.days.with_noun("day", "days")} toward {goal}, at {walk.pace} miles a day"</p>
    </hgroup>
    <button class="primary" on.click={@is_editing = true}>
      <Icon name={icons.map_pin}/>"Update position"
    </button>
  </header>
  if saved.days_old > 0 {
    <p class="alert">"You saved this position {age(saved.days_old)}. Update it if you've moved."</p>
  }
  if @is_editing {
    <dialog.Dialog aria-label="Your position" on.close={@is_editing = false}>
      <h2>"Where are you now?"</h2>
      <PositionForm saved={walk} trail={trail} on.close={@is_editing = false}/>
    </dialog.Dialog>
  }
}
