// Scenes run the real main on a simulated network, disk and clock.
import server/scenarios
import ./account { joined }  // so that stet eval has it

// Starts the server and runs a scene.
pub fn play(scene: fn()) { scenarios.run(main, settings: scene_settings(), scene) }

// The same, but `start(["3"])` puts the server's clock three days behind the browsers'.
pub fn play_with_two_clocks(scene: fn()) {
  scenarios.run(main_with_own_clock, settings: scene_settings(), scene)
}

fn scene_settings() -> List<Text> {
  [
    "ADMIN_EMAIL=admin@example.com",
    "ADMIN_PASSWORD=a-password",
    "SMTP={scenarios.mail_relay_address("smtp")}",
    "MAIL_FROM=app@example.com",
    "SITE_URL=https://app.example",
  ]
}

fn main_with_own_clock() -> u8 {
  days = Env.args().first()?.to_int() else 0
  with Clock = LateClock { by: 24h * days } { main() }
}

data LateClock { by: Duration }

LateClock is Clock {
  fn now(self) -> Moment { Clock.now() - @by }
  fn monotonic(self) -> MonotonicTime { Clock.monotonic() }
  fn monotonic_micros(self) -> Int { Clock.monotonic_micros() }
}
