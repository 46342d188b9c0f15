import ./alignment { Alignment }
import ./calendar { Day, Feast, Month, Season, Time }
import ./dates { date_of, minute_of, time_of }
import ./guidance
import ./light
import ./quest { Quest }
import ./stones { Mark, Stone }

fn riddle(figure: Figure, stone: Stone, date: Str, clock: Str) -> Riddle {
  Riddle.checked(Alignment { figure, stone, time: time_of(date, clock) }) else panic("obstructed")
}

fn all_riddles() -> List<Riddle> {
  alignment.survey().filter_map(found => Riddle.checked(found))
}

fn is_later(posed: Riddle) -> Bool { posed.figure is not :bird | :fish }

test "the first verse gives the feast and the hour" {
  first = riddle(:bird, :second_step, "25 March", "14:55")
  expect verse(first) == [
    "On Lady Day, about Nones,",
    "the red bird leaves her window",
    "and alights on the spiral on the second step.",
  ]
  expect gloss(first) == "Lady Day is 25 March. Nones is rung at 15:00."
}

test "later verses give less" {
  expect verse(riddle(:key, :north_wall, "21 December", "11:10"))[0]
    == "In December, an hour before Sext,"
  expect verse(riddle(:hare, :floor_by_door, "25 March", "12:07"))[0]
    == "On Lady Day, with the sun at its height,"
  last = riddle(:moon, :east_wall, "24 June", "18:26")
  expect verse(last)[0] == "On a day in summer, as the sun sinks," and gloss(last) == ""
}

// A chain's verse for a figure, with its first and last lines and its gloss run together.
fn told(seed: Int, figure: Figure) -> Text {
  posed = Quest(seed, Int(figure)).current() else panic("a chain has seven riddles")
  "{verse(posed)[0]} … {verse(posed)[2]} ({gloss(posed)})"
}

test told {
  842, :hare          => "On Lady Day, with the sun at its height, … and bolts for cover. (Lady Day is 25 March.)"
  842, :key           => "In January, an hour past Terce, … and finds it waiting. (Terce is rung at 9:00.)"
  842, :crown         => "In September, about Terce, … and laid gently down. (Terce is rung at 9:00.)"
  842, :star          => "On a day in summer, an hour before Vespers, … and lies burning on the floor. (Vespers is rung at 18:00.)"
  842, :moon          => "On a day in spring, as the sun climbs, … and sails to her harbor. ()"
  0, :hare            => "On Candlemas, an hour past Sext, … and bolts for cover on a pillar. (Candlemas is 2 February. Sext is rung at 12:00.)"
  999_999_999, :key   => "In January, an hour before Sext, … and finds it waiting on a wall. (Sext is rung at 12:00.)"
  999_999_999, :crown => "On Lammas, an hour past Prime, … and laid gently down on the floor. (Lammas is 1 August. Prime is rung at 6:00.)"
}

test "every verse names its own figure and no other, and only the first two name a stone or a mark" {
  for posed in all_riddles() {
    words = verse(posed).join(" ")
    expect Figure.all.filter(figure => words.contains(figure.name)) == [posed.figure]
    named: List<Stone> = if is_later(posed) { [] } else { [posed.stone] }
    expect Stone.all.filter(stone => words.contains(stone.title())) == named
    expect Mark.all.filter(mark => words.contains(" {mark.name}")) == named.map(stone => stone.mark)
  }
}

expect bell_words(minute_of("9:29")) == "about Terce"
expect bell_words(minute_of("9:30")) == "an hour past Terce"
expect bell_words(minute_of("10:30")) == "an hour before Sext"
expect bell_words(minute_of("23:45")) == "about Matins"

// What follows reads the words back as a visitor would, with a calendar and bells of her own.
table season_of(month: Str) -> Str {
  "March" or "April" or "May"            => "spring"
  "June" or "July" or "August"           => "summer"
  "September" or "October" or "November" => "autumn"
  else                                   => "winter"
}

table date_of_feast(feast: Str) -> Str? {
  "Hilarymas"        => "13 January"
  "Candlemas"        => "2 February"
  "St David’s Day"   => "1 March"
  "Lady Day"         => "25 March"
  "St George’s Day"  => "23 April"
  "St Dunstan’s Day" => "19 May"
  "Midsummer Day"    => "24 June"
  "Lammas"           => "1 August"
  "St Giles’s Day"   => "1 September"
  "Michaelmas"       => "29 September"
  "All Hallows"      => "1 November"
  "Midwinter Day"    => "21 December"
  else               => none
}

table hour_of(bell: Str) -> Int? {
  "Matins"   => 0
  "Lauds"    => 3
  "Prime"    => 6
  "Terce"    => 9
  "Sext"     => 12
  "Nones"    => 15
  "Vespers"  => 18
  "Compline" => 21
  else       => none
}

data Names { date: Text, month: Text, season: Text }

fn names_of(day: Day) -> Names {
  date = date_of(day)
  month = date.cut(' ').1 else panic("a date has a month")
  Names { date, month, season: season_of(month) }
}

fn fits_day(words: Str, day: Day) -> Bool {
  names = names_of(day)
  words == "In {names.month}"
    or words == "On a day in {names.season}"
    or date_of_feast(words.strip_prefix("On ") else "") == names.date
}

fn fits_minute(words: Str, minute: Minute) -> Bool {
  (bell, hours_later) = match words.split(' ').list() {
    ["as", "the", "sun", "climbs"] => return minute < 11 * 60 + 30
    ["as", "the", "sun", "sinks"] => return minute > 12 * 60 + 30
    ["with", "the", "sun", "at", "its", "height"] => return 11 * 60 + 30 <= minute <= 12 * 60 + 30
    ["about", name] => (name, 0)
    ["an", "hour", "past", name] => (name, 1)
    ["an", "hour", "before", name] => (name, -1)
    else => return false
  }

  hour = hour_of(bell) else return false
  late_by = (minute - (hour + hours_later) * 60).floor_mod(24 * 60)
  late_by <= 29 or late_by >= 24 * 60 - 30
}

fn clues_in(posed: Riddle) -> (Text, Text) {
  opening = verse(posed)[0]
  [day, hour, ""] = opening.split(',').list() else panic("a verse opens with two clues")
  (day, hour.trim())
}

test "every verse tells the truth about its day and its hour" {
  posed = each(all_riddles())
  (day, hour) = clues_in(posed)
  expect fits_day(day, posed.time.day)
  expect fits_minute(hour, posed.time.minute)
}

test "every gloss explains just the feast and the bell that its verse names" {
  posed = each(all_riddles())
  (day, hour) = clues_in(posed)
  (feast, bell) = (day.strip_prefix("On ") else "", hour.cut_last(' ').1 else "")
  var notes = List<Text>()
  if date_of_feast(feast) is some(date) { notes.push("{feast} is {date}.") }
  if hour_of(bell) is some(rung) { notes.push("{bell} is rung at {rung}:00.") }
  expect gloss(posed) == notes.join(" ")
}

test "every riddle's nudges give its own day and hour" {
  posed = each(all_riddles())
  (date, minute) = (names_of(posed.time.day).date, posed.time.minute)
  expect guidance.advice(posed, some(:day)) == "The builder’s day is {date}."
  expect guidance.advice(posed, some(:hour))
    == "The builder’s day is {date}, at {minute / 60}:{(minute % 60).zero_pad(2)}."
}

test "no advice names a stone but the fourth nudge's, which names the riddle's own" {
  for posed in all_riddles() {
    for given in [none] + guidance.Nudge.all.map(nudge => some(nudge)) {
      words = guidance.advice(posed, given)
      named: List<Stone> = if given == some(:stone) { [posed.stone] } else { [] }
      expect Stone.all.filter(stone => words.contains(stone.title())) == named
      expect not words.contains("ringed")
    }
  }
}

// Moving a stone can make a riddle of a time that none has today.
test "each kind of clue is true on every day, and at every minute" {
  for feast in Feast.all { expect fits_day(day_words(:feast(feast)), feast.day) }
  for day in 0..365 {
    expect fits_day(day_words(:month(calendar.month_of(day))), day)
    expect fits_day(day_words(:season(calendar.season_of(day))), day)
  }

  for minute in 0..24 * 60 {
    expect fits_minute(hour_words(clues.by_bell(minute)), minute)
    expect fits_minute(hour_words(clues.by_sun(minute)), minute)
  }
}

test "a clue allows just the days and the minutes that its words do" {
  all_days = Feast.all.map(feast => Days.feast(feast))
    + Month.all.map(month => Days.month(month))
    + Season.all.map(season => Days.season(season))
  for days in all_days {
    for day in 0..365 { expect days.has(day) == fits_day(day_words(days), day) }
  }

  all_hours = List.filled_by(24, hour => Hours.bell(hour)) + [Hours.climbing, :height, :sinking]
  for hours in all_hours {
    for minute in 0..24 * 60 {
      expect hours.has(minute) == fits_minute(hour_words(hours), minute)
    }
  }
}

// What follows is a slow model of the search, which goes by a verse's words and follows every ray.
data Words { day: Text, hour: Text, setting: Text = "" }

fn words_in(posed: Riddle) -> Words {
  (day, hour) = clues_in(posed)
  setting = verse(posed)[2].cut_text(" on ").1 else ""
  Words { day, hour, setting: setting.replace(".", "") }
}

fn setting_named(stone: Stone) -> Text {
  endings: List<(Text, Text)> = [
    ("floor", "the floor"), ("step", "the steps"), ("pillar", "a pillar"), ("wall", "a wall"),
  ]
  endings.first_where(((ending, _)) => stone.title().ends_with(ending))?.1 else ""
}

// The stone of each moment in the year that fits.
fn moments_that_fit(figure: Figure, words: Words) -> List<Stone> {
  minutes =
    List.filled_by(24 * 60, minute => minute).filter(minute => fits_minute(words.hour, minute))
  var found = List<Stone>()
  for day in 0..365 {
    if not fits_day(words.day, day) { continue }
    for minute in minutes {
      :lands(hit) = light.fate(figure, Time { day, minute }) else continue
      stone = stones.struck_by(hit) else continue
      if words.setting == "" or words.setting == setting_named(stone) { found.push(stone) }
    }
  }

  found
}

fn stones_that_fit(figure: Figure, words: Words) -> List<Stone> {
  found = moments_that_fit(figure, words)
  Stone.all.filter(stone => found.has(stone))
}

test "from the hare on, every verse has exactly one answer in the whole year" {
  set_time_limit(120s)
  posed = each(all_riddles().filter(is_later))
  expect stones_that_fit(posed.figure, words_in(posed)) == [posed.stone]
}

test "from the hare on, every verse tells just as much as it takes, in order" {
  set_time_limit(120s)
  posed = each(all_riddles().filter(is_later))
  (names, minute) = (names_of(posed.time.day), posed.time.minute)
  feast = Feast.all.first_where(feast => date_of_feast(feast.title) == names.date)
    else panic("it's a feast")
  (on_feast, in_month) = ("On {feast.title}", "In {names.month}")
  by_sun = ["as the sun climbs", "with the sun at its height", "as the sun sinks"].first_where(
    words => fits_minute(words, minute)
  ) else panic("the sun does one of them")
  var words = match posed.figure {
    :hare => Words { day: on_feast, hour: by_sun }
    :key => Words { day: in_month, hour: bell_words(minute) }
    :crown => Words { day: in_month, hour: by_sun }
    :star => Words { day: "On a day in {names.season}", hour: bell_words(minute) }
    else => Words { day: "On a day in {names.season}", hour: by_sun }
  }

  for step in 1..=4 {
    if stones_that_fit(posed.figure, words).size == 1 { break }
    match step {
      1 => words.hour = bell_words(minute)
      2 => words.setting = setting_named(posed.stone)
      3 => if words.day != on_feast { words.day = in_month }
      else => words.day = on_feast
    }
  }

  expect words_in(posed) == words
}

test "with less told, more stones fit" {
  set_time_limit(120s)
  expect stones_that_fit(:crown, Words { day: "In September", hour: "as the sun climbs" }).size == 6
  summer_evening = Words { day: "On a day in summer", hour: "an hour before Vespers" }
  expect stones_that_fit(:star, summer_evening).size == 4
  candlemas = moments_that_fit(:hare, Words { day: "On Candlemas", hour: "an hour past Sext" })
  expect candlemas.filter(stone => stone != :west_pillar) == [:tomb]
}
