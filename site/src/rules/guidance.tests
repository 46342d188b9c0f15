import ./dates { date_of, time_of }
import ./quest { Quest }
import ./survey { all_riddles }
import ./visitor { on_arrival }

fn first_chains_riddle(solved: quest.Count) -> Riddle {
  Quest(842, solved).current() else panic("the chain is finished")
}

fn caption(figure: Figure, given: Nudge?, date: Str, clock: Str) -> Text {
  whereabouts(first_chains_riddle(Int(figure)), given, time_of(date, clock), on_arrival)
}

test "a figure that shines out through the door or a window isn't said to be on the wall" {
  expect caption(:crown, none, "20 April", "6:37")
    == "The violet crown slips out through an opening in the west wall."
  expect caption(:moon, none, "19 May", "19:10")
    == "The silver moon slips out through an opening in the east wall."
}

test caption {
  :hare, none, "24 March", "12:07"           => "The green hare is on the arrow on the floor, but the day is wrong."
  :hare, none, "25 March", "12:07"           => "The green hare is on the arrow on the floor. Go and look at it."
  :key, none, "13 January", "9:50"           => "The golden key is on the north wall."
  :key, none, "13 January", "11:10"          => "The golden key is on the ring on the north wall, but the hour is wrong."
  :key, none, "21 December", "11:10"         => "The golden key is on the ring on the north wall, but the day is wrong."
  :key, none, "21 December", "10:22"         => "The golden key is on the arrow on a pillar, but the day is wrong."
  :key, some(:hour), "13 January", "9:50"    => "The golden key is on the north wall."
  :key, some(:stone), "21 December", "10:22" => "The golden key is on the arrow on a pillar, but the day is wrong."
  :star, none, "21 August", "16:48"          => "The amber star is on the wave on the first step, but the setting is wrong."
}

// The key is at (12.86, 5.0, 1.13) and then (9.08, 5.0, 1.7), and its stone at (12.0, 1.94, 2.25).
test "the fourth nudge brings the distance back, on a marked stone and off" {
  expect caption(:key, :stone, "13 January", "11:10")
    == "The golden key is on the ring on the north wall, 3.4 m from its mark, but the hour is wrong."
  expect caption(:key, :stone, "13 January", "9:50")
    == "The golden key is on the north wall, 4.3 m from its mark."
}

test "the bird on somebody else's stone is told only as a distance, as she always was" {
  time = time_of("6 April", "9:18")
  expect alignment.stone_under(:bird, time) == some(:floor_southwest)
  words = whereabouts(first_chains_riddle(0), none, time, on_arrival)
  expect words.starts_with("The red bird is on the floor, ")
    and words.ends_with(" m from its mark.")
}

test "all year, the caption names just the stone that's lit, and calls her only when it fits" {
  set_time_limit(120s)
  (seed, solved) = (each(842, 0, 999_999_999), each(2..7))
  riddle = Quest(seed, solved).current() else panic("a chain has seven riddles")
  for i in 0..365 * 1440 by 23 {
    time = Time { day: i / 1440, minute: i % 1440 }
    words = whereabouts(riddle, some(:hour), time, on_arrival)
    lit = alignment.stone_under(riddle.figure, time)
    expect Stone.all.all(stone => words.contains(stone.title()) == (lit == stone))
    expect not words.contains("mark")
    expect words.ends_with("is wrong.") == (lit is not none and not riddle.is_answered_at(time))
    expect (words.contains("look") or words.contains("watching")) == riddle.is_answered_at(time)
  }
}

test "every riddle's nudges give its own day and hour" {
  posed = each(all_riddles())
  (date, minute) = (date_of(posed.time.day), posed.time.minute)
  expect advice(posed, some(:day)) == "The builder’s day is {date}."
  expect advice(posed, some(:hour))
    == "The builder’s day is {date}, at {minute / 60}:{(minute % 60).zero_pad(2)}."
}

test "no advice names a stone but the fourth nudge's, which names the riddle's own" {
  for posed in all_riddles() {
    for given in [none] + Nudge.all.map(nudge => some(nudge)) {
      words = advice(posed, given)
      named: List<Stone> = if given == some(:stone) { [posed.stone] } else { [] }
      expect Stone.all.filter(stone => words.contains(stone.title())) == named
    }
  }
}
