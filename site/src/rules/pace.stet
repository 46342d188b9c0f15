// How the hours go by, when she lets them pass.
import ./alignment { Riddle }
import ./calendar { Time, minutes_in_day, wrap_day, wrap_minute }
import ./chapel { Hit }
import ./glass { Figure }
import ./guidance { Nudge }
import ./light
import ./stones { Stone }
import ./sun

const usual_stay = 40ms
const lingering_stay = 200ms
const lingering_reach = 1.0

// There's little to see at night, so it goes by faster.
pub fn time_after(time: Time) -> Time {
  // The hours never stand still or turn back, and from dawn to dusk they go a minute at a time.
  spec step = ((result.day - time.day) * 1440 + result.minute - time.minute).floor_mod(365 * 1440)
  claim 1 <= step <= 10
  claim if sun.altitude(time) > -6.0 { step == 1 }

  minute = time.minute + (if sun.altitude(time) > -6.0 { 1 } else { 10 })
  Time { day: wrap_day(time.day + minute / minutes_in_day), minute: wrap_minute(minute) }
}

// How long the dials stay at a time before they move on.
pub fn stay_at(time: Time, sought: Riddle?, given: Nudge?) -> Duration {
  spec is_slow = match sought {
    some(riddle) if riddle.figure is :bird | :fish or given == some(:stone) =>
      lands_near(riddle.figure, riddle.stone, time)
    some(riddle) => any stone: Stone { lands_near(riddle.figure, stone, time) }
    none => false
  }

  // That's five minutes a second or 25, so lingering never stops the hours.
  claim result == if is_slow { 200ms } else { 40ms }

  riddle = sought else return usual_stay
  told = guidance.stone_told(riddle, given)
  if is_coming_home(riddle.figure, told, time) { lingering_stay } else { usual_stay }
}

// Slowing at one stone alone would give it away, so until she's been told which, any will do.
fn is_coming_home(figure: Figure, told: Stone?, time: Time) -> Bool {
  claim if told is some(stone) { result == lands_near(figure, stone, time) }
  claim if told is none {
    result == any stone: Stone { lands_near(figure, stone, time) }
  }

  :lands(hit) = light.fate(figure, time) else return false
  if told is some(stone) { return is_near(hit, stone) }
  Stone.all.any(stone => is_near(hit, stone))
}

fn is_near(hit: Hit, stone: Stone) -> Bool {
  claim result == is_within_a_meter(hit, stone)

  (hit.at - stone.center).length() <= lingering_reach
}

spec fn lands_near(figure: Figure, stone: Stone, time: Time) -> Bool {
  light.fate(figure, time) is :lands(hit) and is_within_a_meter(hit, stone)
}

// The proofs only need `is_near` to agree with this, so `opaque` keeps them out of the arithmetic.
spec fn is_within_a_meter(hit: Hit, stone: Stone) -> Bool {
  opaque
  (hit.at - stone.center).length() <= 1.0
}

// From the hare on, timing the hours can't tell her which stone a figure's riddle is about.
pub proof fn gives_no_stone_away(one: Riddle, other: Riddle, given: Nudge?, time: Time) {
  require one.figure == other.figure and one.figure is not :bird | :fish and given != some(:stone)
  claim stay_at(time, one, given) == stay_at(time, other, given)
}
