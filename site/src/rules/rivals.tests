import ./alignment { Riddle }
import ./calendar { Feast }
import ./inscriptions { bell_words, verse }
import ./light
import ./reader { clues_in, date_of_feast, fits_day, fits_minute, is_later, names_of }
import ./survey { all_riddles }

// The minutes are five apart, and start one later each day.
test "whenever a figure is on a stone, the search for rivals tries that minute" {
  set_time_limit(120s)
  figure = each(Figure.all[2..])
  var on_stones = 0
  for day in 0..365 {
    for minute in day % 5..1440 by 5 {
      stone = stone_under(figure, Time { day, minute }) else continue
      on_stones += 1
      expect minutes_aimed_at(figure, stone, day).has(minute)
    }
  }

  expect on_stones > 300
}

// What follows is a slow model of the search, which goes by a verse's words and follows every ray.
data Words { day: Text, hour: Text, setting: Text = "" }

fn words_in(posed: Riddle) -> Words {
  (day, hour) = clues_in(posed)
  setting = verse(posed)[2].cut_text(" on ").1 else ""
  Words { day, hour, setting: setting.replace(".", "") }
}

fn setting_named(stone: Stone) -> Text {
  endings: List<(Text, Text)> = [
    ("floor", "the floor"), ("step", "the steps"), ("pillar", "a pillar"), ("wall", "a wall"),
  ]
  endings.first_where(((ending, _)) => stone.title().ends_with(ending))?.1 else ""
}

// The stone of each moment in the year that fits.
fn moments_that_fit(figure: Figure, words: Words) -> List<Stone> {
  minutes =
    List.filled_by(24 * 60, minute => minute).filter(minute => fits_minute(words.hour, minute))
  var found = List<Stone>()
  for day in 0..365 {
    if not fits_day(words.day, day) { continue }
    for minute in minutes {
      :lands(hit) = light.fate(figure, Time { day, minute }) else continue
      stone = stones.struck_by(hit) else continue
      if words.setting == "" or words.setting == setting_named(stone) { found.push(stone) }
    }
  }

  found
}

fn stones_that_fit(figure: Figure, words: Words) -> List<Stone> {
  found = moments_that_fit(figure, words)
  Stone.all.filter(stone => found.has(stone))
}

test "from the hare on, every verse has exactly one answer in the whole year" {
  set_time_limit(120s)
  posed = each(all_riddles().filter(is_later))
  expect stones_that_fit(posed.figure, words_in(posed)) == [posed.stone]
}

test "from the hare on, every verse tells just as much as it takes, in order" {
  set_time_limit(120s)
  posed = each(all_riddles().filter(is_later))
  (names, minute) = (names_of(posed.time.day), posed.time.minute)
  feast = Feast.all.first_where(feast => date_of_feast(feast.title) == names.date)
    else panic("it's a feast")
  (on_feast, in_month) = ("On {feast.title}", "In {names.month}")
  by_sun = ["as the sun climbs", "with the sun at its height", "as the sun sinks"].first_where(
    words => fits_minute(words, minute)
  ) else panic("the sun does one of them")
  var words = match posed.figure {
    :hare => Words { day: on_feast, hour: by_sun }
    :key => Words { day: in_month, hour: bell_words(minute) }
    :crown => Words { day: in_month, hour: by_sun }
    :star => Words { day: "On a day in {names.season}", hour: bell_words(minute) }
    else => Words { day: "On a day in {names.season}", hour: by_sun }
  }

  for step in 1..=4 {
    if stones_that_fit(posed.figure, words).size == 1 { break }
    match step {
      1 => words.hour = bell_words(minute)
      2 => words.setting = setting_named(posed.stone)
      3 => if words.day != on_feast { words.day = in_month }
      else => words.day = on_feast
    }
  }

  expect words_in(posed) == words
}

test "with less told, more stones fit" {
  set_time_limit(120s)
  expect stones_that_fit(:crown, Words { day: "In September", hour: "as the sun climbs" }).size == 6
  summer_evening = Words { day: "On a day in summer", hour: "an hour before Vespers" }
  expect stones_that_fit(:star, summer_evening).size == 4
  candlemas = moments_that_fit(:hare, Words { day: "On Candlemas", hour: "an hour past Sext" })
  expect candlemas.filter(stone => stone != :west_pillar) == [:tomb]
}
