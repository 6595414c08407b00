// Places and distances on the trail. They're whole tenths of a mile, so nothing is ever rounded.

pub type Miles = Decimal(1)

// A place, given by how far it is from the trail's south end.
pub type Mile = Miles where 0 <= it <= 9_999.9, "Enter a mile from 0 to 9999.9."
