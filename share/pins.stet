// A pin is as much of a spring as it takes to draw it and to work out the dry stretches.
import ./miles { Mile }
import ./water { Status }

pub data Pin { key id: Text, name: Text, mile: Mile, status: Status, is_in_closure: Bool }

pub fn Pin.is_dependable(self) -> Bool { water.is_dependable(@status, @is_in_closure) }
