import ./alignment { Alignment }
import ./calendar { Feast, Month, Season }
import ./dates { minute_of, time_of }
import ./quest { Quest }
import ./reader { clues_in, date_of_feast, fits_day, fits_minute, hour_of, is_later }
import ./stones { Mark, Stone }
import ./survey { all_riddles }

fn riddle(figure: Figure, stone: Stone, date: Str, clock: Str) -> Riddle {
  Riddle.checked(Alignment { figure, stone, time: time_of(date, clock) }) else panic("obstructed")
}

test "the first verse gives the feast and the hour" {
  first = riddle(:bird, :second_step, "25 March", "14:55")
  expect verse(first) == [
    "On Lady Day, about Nones,",
    "the red bird leaves her window",
    "and alights on the spiral on the second step.",
  ]
  expect gloss(first) == "Lady Day is 25 March. Nones is rung at 15:00."
}

test "later verses give less" {
  expect verse(riddle(:key, :north_wall, "21 December", "11:10"))[0]
    == "In December, an hour before Sext,"
  expect verse(riddle(:hare, :floor_by_door, "25 March", "12:07"))[0]
    == "On Lady Day, with the sun at its height,"
  last = riddle(:moon, :east_wall, "24 June", "18:26")
  expect verse(last)[0] == "On a day in summer, as the sun sinks," and gloss(last) == ""
}

// A chain's verse for a figure, with its first and last lines and its gloss run together.
fn told(seed: Int, figure: Figure) -> Text {
  posed = Quest(seed, Int(figure)).current() else panic("a chain has seven riddles")
  "{verse(posed)[0]} … {verse(posed)[2]} ({gloss(posed)})"
}

test told {
  842, :hare          => "On Lady Day, with the sun at its height, … and bolts for cover. (Lady Day is 25 March.)"
  842, :key           => "In January, an hour past Terce, … and finds it waiting. (Terce is rung at 9:00.)"
  842, :crown         => "In September, about Terce, … and laid gently down. (Terce is rung at 9:00.)"
  842, :star          => "On a day in summer, an hour before Vespers, … and lies burning on the floor. (Vespers is rung at 18:00.)"
  842, :moon          => "On a day in spring, as the sun climbs, … and sails to her harbor. ()"
  0, :hare            => "On Candlemas, an hour past Sext, … and bolts for cover on a pillar. (Candlemas is 2 February. Sext is rung at 12:00.)"
  999_999_999, :key   => "In January, an hour before Sext, … and finds it waiting on a wall. (Sext is rung at 12:00.)"
  999_999_999, :crown => "On Lammas, an hour past Prime, … and laid gently down on the floor. (Lammas is 1 August. Prime is rung at 6:00.)"
}

test "every verse names its own figure and no other, and only the first two name a stone or a mark" {
  for posed in all_riddles() {
    words = verse(posed).join(" ")
    expect Figure.all.filter(figure => words.contains(figure.name)) == [posed.figure]
    named: List<Stone> = if is_later(posed) { [] } else { [posed.stone] }
    expect Stone.all.filter(stone => words.contains(stone.title())) == named
    expect Mark.all.filter(mark => words.contains(" {mark.name}")) == named.map(stone => stone.mark)
  }
}

expect bell_words(minute_of("9:29")) == "about Terce"
expect bell_words(minute_of("9:30")) == "an hour past Terce"
expect bell_words(minute_of("10:30")) == "an hour before Sext"
expect bell_words(minute_of("23:45")) == "about Matins"

test "every verse tells the truth about its day and its hour" {
  posed = each(all_riddles())
  (day, hour) = clues_in(posed)
  expect fits_day(day, posed.time.day)
  expect fits_minute(hour, posed.time.minute)
}

test "every gloss explains just the feast and the bell that its verse names" {
  posed = each(all_riddles())
  (day, hour) = clues_in(posed)
  (feast, bell) = (day.strip_prefix("On ") else "", hour.cut_last(' ').1 else "")
  var notes = List<Text>()
  if date_of_feast(feast) is some(date) { notes.push("{feast} is {date}.") }
  if hour_of(bell) is some(rung) { notes.push("{bell} is rung at {rung}:00.") }
  expect gloss(posed) == notes.join(" ")
}

// Moving a stone can make a riddle of a time that none has today.
test "each kind of clue is true on every day, and at every minute" {
  for feast in Feast.all { expect fits_day(day_words(:feast(feast)), feast.day) }
  for day in 0..365 {
    expect fits_day(day_words(:month(calendar.month_of(day))), day)
    expect fits_day(day_words(:season(calendar.season_of(day))), day)
  }

  for minute in 0..24 * 60 {
    expect fits_minute(hour_words(clues.by_bell(minute)), minute)
    expect fits_minute(hour_words(clues.by_sun(minute)), minute)
  }
}

test "a clue allows just the days and the minutes that its words do" {
  all_days = Feast.all.map(feast => Days.feast(feast))
    + Month.all.map(month => Days.month(month))
    + Season.all.map(season => Days.season(season))
  for days in all_days {
    for day in 0..365 { expect days.has(day) == fits_day(day_words(days), day) }
  }

  all_hours = List.filled_by(24, hour => Hours.bell(hour)) + [Hours.climbing, :height, :sinking]
  for hours in all_hours {
    for minute in 0..24 * 60 {
      expect hours.has(minute) == fits_minute(hour_words(hours), minute)
    }
  }
}
