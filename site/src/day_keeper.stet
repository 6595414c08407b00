// A report may wait days for a signal, and mustn't then pass for a newer sighting.
import form_state
import locale
import time { Date }
import ../../src/trail

// With no signal, the server's last word on what day it is may be behind the device's clock.
data Beginning { by_server: Date, day: Date }

// Draws a form, and gives it today's date until the hiker begins it, and that day from then on.
pub view DayKeeper(form_id: Str, today: Date, content: view(Date)) {
  live details = Server.trail.details()
  var beginning: Beginning? = none
  live is_begun = form_state.is_dirty(form_id)

  task note_beginning {
    restart on @is_begun

    zone = (@details else none)?.time_zone
    by_clock = if zone is some(name) { locale.local_date(Clock.now(), name) } else { none }
    day = max(today, by_clock else today)
    @beginning = if @is_begun { Beginning { by_server: today, day } } else { none }
  }

  // With this key, the page quotes what was typed on an earlier day, and doesn't put it back.
  <div key={"{@beginning?.by_server else today}"}>content(@beginning?.day else today)</div>
}
