// The coming days, drawn as a path down the page.
import icons { Icon }
import ../../share/carries { Carry }
import ../../share/miles { Mile }
import ../../share/walks { Walk }
import ../../src/conditions { Condition }
import ../../src/itinerary { Day, Note }
import ./carry_views { FillUp }
import ./headings { place }
import ./obstacle_views { ObstacleBody }
import ./report_views { ReportBody, ReportMarker, Testimony }
import ./spring_views { SpringMarker, StatusBadges, reason }

// `on.arrive` has the mile that the hiker says they've reached.
pub view DayOfNotes(day: Day, carries: List<Carry>, on.arrive: Mile) {
  cleared = day.notes.filter(is_cleared)

  <div class="day" id="day-{day.number}">
    <h3>"Day {day.number} " <small>"mile {day.from} to {day.to}"</small></h3>
    <ol>
      for i, span in day.still_closed key i {
        <li class="still-closed">
          <span class="marker is-closure"><Icon name={icons.construction}/></span>
          <strong>"Still closed: {place(span)}"</strong>
        </li>
      }
      for note in day.notes if not is_cleared(note) {
        <NoteRow note={note} days_away={day.number - 1} carries={carries}/>
      }
      if not cleared.is_empty() {
        <li class="folded">
          <details>
            <summary>"{cleared.size} cleared"</summary>
            <ol>
              for note in cleared {
                <NoteRow note={note} days_away={day.number - 1} carries={carries}/>
              }
            </ol>
          </details>
        </li>
      }
      if day.notes.is_empty() and day.still_closed.is_empty() {
        <li><p class="muted nothing">"There are no springs or reports on this day's walk."</p></li>
      }
      if day.to != day.from {
        <li class="camp">
          <span class="tent"><Icon name={icons.tent}/></span>
          <p class="row">
            <span class="muted">"Ends at mile {day.to}"</span>
            <button
              class="small"
              aria-label="I'm here, at mile {day.to}"
              on.click={await on.arrive(day.to)}
            >
              "I'm here"
            </button>
          </p>
        </li>
      }
    </ol>
  </div>
}

fn is_cleared(note: Note) -> Bool { note.subject is :obstacle(it) and it.is_cleared }

pub view LaterWater(notes: List<Note>, walk: Walk) {
  day = walk.day_reaching(notes.first()?.distance else return)

  <div class="later">
    <h3>"Farther on " <small>"the next water, on day {day}"</small></h3>
    <ol>
      for note in notes {
        <NoteRow note={note} days_away={day - 1} carries={[]}/>
      }
    </ol>
  </div>
}

view NoteRow(note: Note, days_away: Int, carries: List<Carry>) {
  <li>
    <span class="distance">
      if note.distance == 0 { "here" } else { "in {note.distance} mi" }
    </span>
    match note.subject {
      :spring(condition) => {
        <SpringMarker status={condition.status} is_in_closure={condition.is_in_closure}/>
        <div class="note">
          <SpringNote condition={condition}/>
          if condition.status is :flowing {
            <WaterAdvice condition={condition} days_away={days_away} carries={carries}/>
          }
        </div>
      }
      :obstacle(obstacle) => {
        <ReportMarker report={obstacle.deciding}/>
        <ObstacleBody obstacle={obstacle}/>
      }
      :tip(report) => {
        <ReportMarker report={report}/>
        <ReportBody report={report}/>
      }
    }
  </li>
}

view SpringNote(condition: Condition) {
  details = condition.spring.details

  <p class="headline">
    <a href="/springs/{condition.spring.id}"><strong>{details.name}</strong></a>
    <span class="muted">"mile {details.mile}"</span>
    <StatusBadges status={condition.status} is_in_closure={condition.is_in_closure}/>
  </p>
  if not details.directions.is_blank() { <small class="muted">{details.directions}</small> }
  if condition.status is not :unknown and condition.latest is some(latest) {
    <Testimony report={latest}/>
  } else {
    <p class="muted">{reason(condition)}</p>
  }
}

view WaterAdvice(condition: Condition, days_away: Int, carries: List<Carry>) {
  if condition.latest is some(latest) and latest.fresh_days_left < days_away {
    <small class="warning expiring">
      "This report will be stale when you get there, so check again."
    </small>
  }
  if not condition.is_in_closure
      and carries.first_where(it => it.from.mile == condition.spring.details.mile) is some(carry) {
    <FillUp carry={carry}/>
  }
}
