import ./calendar { days_in_year }
import ./dates { day_of, time_of }
import ./quest { Quest }
import ./windows

// The stretches of a day when the hours linger, in the first chain.
fn lingering(solved: quest.Count, given: Nudge?, date: Str) -> Text {
  (sought, day) = (Quest(842, solved).current(), day_of(date))
  is_slow =
    List.filled_by(minutes_in_day, minute => stay_at(Time { day, minute }, sought, given) == 200ms)
  var stretches = List<Text>(), first = 0
  for minute in 1..minutes_in_day {
    if is_slow[minute] and not is_slow[minute - 1] { first = minute }
    if is_slow[minute - 1] and not is_slow[minute] {
      stretches.push("{calendar.clock_text(first)} to {calendar.clock_text(minute - 1)}")
    }
  }

  stretches.join(", ")
}

// The bird passes three other stones on 25 March, the fish two on 2 February, and the key two on
// 13 January.
test lingering {
  0, none, "25 March"           => "14:25 to 15:19"
  0, some(:hour), "25 March"    => "14:25 to 15:19"
  0, none, "17 March"           => "14:31 to 15:03"
  0, none, "2 February"         => ""
  1, none, "2 February"         => "11:35 to 12:25"
  3, some(:stone), "13 January" => "10:11 to 10:44"
  3, some(:hour), "13 January"  => "10:11 to 10:44, 10:50 to 11:31, 13:24 to 13:45"
  3, none, "13 January"         => "10:11 to 10:44, 10:50 to 11:31, 13:24 to 13:45"
  7, none, "25 March"           => ""
}

test "the hours don't linger for a figure that the ivy keeps from its stone" {
  time = time_of("18 September", "12:07")  // The sun is then as on Lady Day.
  beam = light.beam_through(windows.plane_of(:hare), time) else panic("the sun is on her window")
  stone = Stone.floor_by_door
  expect (stone.plane().crossing(beam.source.origin, beam.travel) - stone.center).length() < 1.0
  expect light.fate(:hare, time) == :behind_ivy
  expect stay_at(time, Quest(842, 2).current(), each(none, some(Nudge.stone))) == 40ms
}

test "in all seven riddles of any chain, the hours linger at the builder's time" (seed: Int) {
  set_time_limit(120s)
  for riddle in Quest(seed, 7).answered() {
    for given in [none, some(Nudge.stone)] { expect stay_at(riddle.time, riddle, given) == 200ms }
  }
}

test "until the fourth nudge, the pace is the same whichever stone a figure's riddle is about" {
  set_time_limit(120s)
  solved = each(2..7)
  riddles = List.filled_by(8, seed => Quest(seed, solved).current() else panic("there are seven"))
  one = riddles[0]
  other = riddles.first_where(riddle => riddle.stone != one.stone) else panic("they're all alike")
  for day in [one.time.day, other.time.day] {
    times = List.filled_by(minutes_in_day, minute => Time { day, minute })
    for given in [none, some(Nudge.chalk), some(Nudge.day), some(Nudge.hour)] {
      expect times.all(time => stay_at(time, one, given) == stay_at(time, other, given))
    }

    expect times.any(time => stay_at(time, one, :stone) != stay_at(time, other, :stone))
  }
}

test "from any time of the year, the hours move on and skip no minute of daylight" {
  set_time_limit(120s)
  minutes_in_year = days_in_year * minutes_in_day
  for from in 0..minutes_in_year {
    next = time_after(Time { day: from / minutes_in_day, minute: from % minutes_in_day })
    step = (next.day * minutes_in_day + next.minute - from).floor_mod(minutes_in_year)
    expect step == 1 or step == 10
    for skipped in from + 1..from + step {
      day = wrap_day(skipped / minutes_in_day)
      expect not sun.is_up(Time { day, minute: skipped % minutes_in_day })
    }
  }
}
