// A report may wait days for a signal, and mustn't then pass for a newer sighting.
import form_state
import time { Date }
import ./last_news

// With no signal, the server's last word on what day it is may be behind the screen's day.
data Beginning { by_server: Date, day: Date }

// Draws a form, and gives it today's date until the hiker begins it, and that day from then on.
pub view DayKeeper(form_id: Str, today: Date, content: view(Date)) {
  var beginning: Beginning? = none
  live is_begun = form_state.is_dirty(form_id)

  task note_beginning {
    restart on @is_begun

    day = max(today, last_news.today)
    @beginning = if @is_begun { Beginning { by_server: today, day } } else { none }
  }

  // With this key, the page quotes what was typed on an earlier day, and doesn't put it back.
  <div key={"{@beginning?.by_server else today}"}>content(@beginning?.day else today)</div>
}
