import ./quest { Quest }
import ./visitor { on_arrival }

fn first_chains_riddle(solved: quest.Count) -> Riddle {
  Quest(842, solved).current() else panic("the chain is finished")
}

test "a figure that shines out through the door or a window isn't said to be on the wall" {
  (solved, day, minute, words) = each(
    (4, 109, 6 * 60 + 37, "The violet crown slips out through an opening in the west wall."),
    (6, 138, 19 * 60 + 10, "The silver moon slips out through an opening in the east wall."),
  )
  expect whereabouts(first_chains_riddle(solved), none, Time { day, minute }, on_arrival) == words
}

fn caption(figure: Figure, given: Nudge?, day: Day, hour: Int, minute: Int) -> Text {
  time = Time { day, minute: hour * 60 + minute }
  whereabouts(first_chains_riddle(Int(figure)), given, time, on_arrival)
}

test caption {
  :hare, none, 82, 12, 7          => "The green hare is on the arrow on the floor, but the day is wrong."
  :hare, none, 83, 12, 7          => "The green hare is on the arrow on the floor. Go and look at it."
  :key, none, 12, 9, 50           => "The golden key is on the north wall."
  :key, none, 12, 11, 10          => "The golden key is on the ring on the north wall, but the hour is wrong."
  :key, none, 354, 11, 10         => "The golden key is on the ring on the north wall, but the day is wrong."
  :key, none, 354, 10, 22         => "The golden key is on the arrow on a pillar, but the day is wrong."
  :key, some(:hour), 12, 9, 50    => "The golden key is on the north wall."
  :key, some(:stone), 354, 10, 22 => "The golden key is on the arrow on a pillar, but the day is wrong."
  :star, none, 232, 16, 48        => "The amber star is on the wave on the first step, but the setting is wrong."
}

// The key is at (12.86, 5.0, 1.13) and then (9.08, 5.0, 1.7), and its stone at (12.0, 1.94, 2.25).
test "the fourth nudge brings the distance back, on a marked stone and off" {
  expect caption(:key, :stone, 12, 11, 10)
    == "The golden key is on the ring on the north wall, 3.4 m from its mark, but the hour is wrong."
  expect caption(:key, :stone, 12, 9, 50)
    == "The golden key is on the north wall, 4.3 m from its mark."
}

test "the bird on somebody else's stone is told only as a distance, as she always was" {
  time = Time { day: 95, minute: 558 }
  expect alignment.stone_under(:bird, time) == some(:floor_southwest)
  words = whereabouts(first_chains_riddle(0), none, time, on_arrival)
  expect words.starts_with("The red bird is on the floor, ")
    and words.ends_with(" m from its mark.")
}

test "all year, the caption names just the stone that's lit, and calls her only when it fits" {
  set_time_limit(120s)
  (seed, solved) = (each(842, 0, 999_999_999), each(2..7))
  riddle = Quest(seed, solved).current() else panic("a chain has seven riddles")
  for i in 0..365 * 1440 by 23 {
    time = Time { day: i / 1440, minute: i % 1440 }
    words = whereabouts(riddle, some(:hour), time, on_arrival)
    lit = alignment.stone_under(riddle.figure, time)
    expect Stone.all.all(stone => words.contains(stone.title()) == (lit == stone))
    expect not words.contains("mark")
    expect words.ends_with("is wrong.") == (lit is not none and not riddle.is_answered_at(time))
    expect (words.contains("look") or words.contains("watching")) == riddle.is_answered_at(time)
  }
}
