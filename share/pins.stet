// A pin is as much of a spring as it takes to draw it and to work out the dry stretches.
import ./miles { Mile }
import ./water { Calendar, Sighting, Status }

// `latest` is what the report that decided its status says.
pub data Pin {
  key id: Text,
  name: Text,
  mile: Mile,
  status: Status,
  is_in_closure: Bool,
  latest: Sighting?,
}

pub fn Pin.is_dependable(self) -> Bool { water.is_dependable(@status, @is_in_closure) }

pub fn Pin.judged_by(self, calendar: Calendar) -> Pin {
  Pin { ..self, status: water.judge_by_latest(@latest, calendar) }
}
