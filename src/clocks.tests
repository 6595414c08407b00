// How days pass in a scene. The server is stopped meanwhile, since its timers are slow to simulate.
import test_tabs { BrowserTab }
import server/scenarios { kill, move_clock, start, wait }

// The tab is hidden, as on a phone in a pocket, and its timers run.
pub fn put_away(tab: BrowserTab, duration: Duration) {
  tab.hide()
  kill()
  wait(duration)
  start([])
  tab.show()
}

// Every clock jumps, and no timer runs, which is much quicker.
pub fn skip_ahead(duration: Duration) {
  kill()
  move_clock(duration)
  start([])
}

// ## For `play_with_two_clocks`

// Only the devices' clocks jump. Losing the signal is then like having lost it that long ago.
pub fn set_devices_ahead(days: Int) {
  kill()
  move_clock(24h * days)
  start(["{days}"])
}

// Only the server's clock jumps. With 0, it catches up with the devices'.
pub fn set_server_behind(days: Int) {
  kill()
  start(["{days}"])
}
