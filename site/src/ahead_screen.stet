// The first screen, which has what a hiker will come to in the next few days.
import calls { Edit }
import icons { Icon }
import widgets/dialog
import ../../share/miles { Mile }
import ../../share/walks { Walk }
import ../../src/outlook { Outlook }
import ../../src/positions { Saved }
import ../../src/strips
import ../../src/trail { Details }
import ./aging
import ./carry_views { WaterFigures }
import ./itinerary_views { DayOfNotes, LaterWater }
import ./last_news { NewsFrom }
import ./layout { NoTrailYet, Shell }
import ./position_form { PositionForm }
import ./report_views { age }
import ./strip_chart { StripChart }

data News { details: Details?, position: Saved?, ahead: Outlook? }

// With no signal, a hiker who taps another tab would otherwise lose their notes until it's back.
var kept_news: News? = none

view AheadScreen() at "/" in Shell {
  live details = await Server.trail.details()
  live position = await Server.positions.mine()
  live ahead = await Server.outlook.mine()
  live news = News { details: @details, position: @position, ahead: @ahead }

  task keep_the_news {
    restart on @news

    @kept_news = if @ahead is none { none } else { @news }
  }

  <Ahead heard={@news}/>
}

// Takes this screen's place when the server can't be reached. `children` are for if it has no news.
pub view KeptAhead(children: view()) {
  if @kept_news is some(news) {
    <p id="kept" class="alert">
      "The server can't be reached, so this is what you last heard here."
    </p>
    <Ahead heard={news}/>
  } else {
    children()
  }
}

view Ahead(heard: News) {
  live position = heard.position.map(it => aging.position_on(it, last_news.today))
  live ahead = heard.ahead.map(it => aging.outlook_on(it, last_news.today))

  <title>"The trail ahead"</title>
  <NewsFrom day={heard.ahead?.strip.survey().calendar.today}/>
  match (heard.details, @position) {
    (none, _) => <NoTrailYet/>
    (some(described), none) => <FirstVisit trail={described}/>
    (some(described), some(saved)) => {
      <Heading saved={saved} trail={described}/>
      if @ahead is some(found) { <ComingDays walk={saved.walk} ahead={found}/> }
    }
  }
}

view FirstVisit(trail: Details) {
  live heard = Server.strips.whole_trail()
  live whole_trail = @heard.map(it => aging.whole_trail_on(it, last_news.today))

  <header>
    <hgroup>
      <h1>"Where are you?"</h1>
      <p>
        "We'll put the notes in the order that you'll pass them, and find your longest dry stretch."
      </p>
    </hgroup>
  </header>
  <div class="card short-form"><PositionForm saved={none} trail={trail} on.close={}/></div>
  <NewsFrom day={@heard?.survey().calendar.today}/>
  if @whole_trail is some(strip) and not strip.survey().pins.is_empty() {
    <section>
      <h2>"Water today, from {trail.south_end} to {trail.north_end}"</h2>
      <StripChart strip={strip}/>
    </section>
  }
}

view Heading(saved: Saved, trail: Details) {
  var is_editing = false

  walk = saved.walk
  (way, goal) = if walk.direction is :northbound {
    ("North", trail.north_end)
  } else {
    ("South", trail.south_end)
  }

  <header id="position">
    <hgroup>
      <h1>"{way} from mile {walk.mile}"</h1>
      <p>"{walk.days.with_noun("day", "days")} toward {goal}, at {walk.pace} miles a day"</p>
    </hgroup>
    <button class="ghost wide-only" on.click={Window.print()}>
      <Icon name={icons.printer}/>"Print"
    </button>
    <a class="button" href="/reports/new"><Icon name={icons.plus}/>"Post a report"</a>
    <button class="primary" on.click={@is_editing = true}>
      <Icon name={icons.map_pin}/>"Update position"
    </button>
  </header>
  if walk.mile > trail.length {
    <p class="alert warning">
      "The trail now ends at mile {trail.length}, so these distances are from there."
    </p>
  } else if saved.days_old > 0 {
    <p class="alert">"You saved this position {age(saved.days_old)}. Update it if you've moved."</p>
  }
  if @is_editing {
    <dialog.Dialog aria-label="Your position" on.close={@is_editing = false}>
      <h2>"Where are you now?"</h2>
      <PositionForm saved={walk} trail={trail} on.close={@is_editing = false}/>
    </dialog.Dialog>
  }
}

view ComingDays(walk: Walk, ahead: Outlook) {
  if ahead.strip.carries.is_empty() {
    <p class="alert success">"You're at the end of the trail. Well walked!"</p>
  } else {
    <WaterFigures carries={ahead.strip.carries} pace={walk.pace}/>
    <StripChart strip={ahead.strip} days={ahead.days}/>
  }
  <section>
    <h2>"In the order you'll pass them"</h2>
    for day in ahead.days {
      <DayOfNotes day={day} carries={ahead.strip.carries} on.arrive={await move_to(walk, value)}/>
    }
    <LaterWater notes={ahead.later} walk={walk}/>
  </section>
}

fn move_to(walk: Walk, mile: Mile) {
  _ = await Server.positions.save(Edit.of(some(walk), some(Walk { ..walk, mile })))
  Window.scroll_into_view("position")
}
