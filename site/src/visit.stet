// The state of a visit: the time on the dials, and where the visitor stands.
import ./rules/calendar { Time }
import ./rules/visitor { on_arrival }

pub var time = Time { day: 96, minute: 12 * 60 + 20 }
pub var walker = on_arrival
