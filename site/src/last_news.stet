// What day it is on a screen that may have lost its signal.
import locale
import tab
import time { Date }
import ../../src/trail
import ./stopping { until_stopped }

// Screens age what they've heard to this day. That changes nothing on one that's up to date.
pub var today = time.date(Moment.epoch())

// The dates of the replies that are on the screen.
var news_days: List<Date> = []

// Keeps `today`, and warns when the news is older. `heard` is the last date that the server gave.
pub view LastNews(heard: Date, time_zone: Str) {
  var checked_at = Clock.now()
  live oldest = min(heard, @news_days.min() else heard)

  task keep_the_day {
    run while tab.visible
    restart on heard, time_zone, tab.online

    loop {
      now = Clock.now()
      by_device = date_at(now)

      // A phone that was put away on another day mustn't show old water while it tries the server.
      if now - @checked_at > 1m and date_at(@checked_at) != by_device { @today = by_device }

      @checked_at = now
      @today = if by_device == heard { heard } else { (await ask_server()) else by_device }
      await sleep(5s)
    }
  }

  fn date_at(now: Moment) -> Date {
    // An old browser may not know the zone. The date in UTC is then within a day of the trail's.
    max(heard, locale.local_date(now, time_zone) else time.date(now))
  }

  if @today > @oldest {
    <p id="last-news" class="alert warning" role="status">
      "Your last news is from {locale.date(@oldest, :long)}. Anything posted since then is missing."
    </p>
  }
}

// Draws nothing, but tells `LastNews` the date of a reply. A weak signal may bring the new date,
// and not the longer reply.
pub view NewsFrom(day: Date?) {
  task note_the_day {
    restart on day

    noted = day else return
    @news_days.push(noted)
    on_exit(() => {
      if @news_days.find(noted) is some(at) { _ = @news_days.remove(at) }
    })

    await until_stopped()
  }
}

// Tells a fast clock from a lost signal. The page's own notice can't, since it can be dismissed.
fn ask_server() -> Date? {
  (await race(
    () => some(await Server.trail.today()),
    () => {
      await sleep(10s)
      none
    },
  )) catch _ {
    none
  }
}
