// How the hours go by, when she lets them pass.
import ./alignment { Riddle }
import ./calendar { Time, minutes_in_day, wrap_day, wrap_minute }
import ./glass { Figure }
import ./guidance { Nudge }
import ./light
import ./stones { Stone }
import ./sun

const usual_stay = 40ms
const lingering_stay = 200ms
const lingering_reach = 1.0

// There's little to see at night, so it goes by faster.
pub fn time_after(time: Time) -> Time {
  minute = time.minute + (if sun.altitude(time) > -6.0 { 1 } else { 10 })
  Time { day: wrap_day(time.day + minute / minutes_in_day), minute: wrap_minute(minute) }
}

// How long the dials stay at a time before they move on.
pub fn stay_at(time: Time, sought: Riddle?, given: Nudge?) -> Duration {
  riddle = sought else return usual_stay
  told = guidance.stone_told(riddle, given)
  if is_coming_home(riddle.figure, told, time) { lingering_stay } else { usual_stay }
}

// Slowing at one stone alone would give it away, so until she's been told which, any will do.
fn is_coming_home(figure: Figure, told: Stone?, time: Time) -> Bool {
  :lands(hit) = light.fate(figure, time) else return false
  Stone.all.any(stone => {
    (told is none or told == stone) and (hit.at - stone.center).length() <= lingering_reach
  })
}
