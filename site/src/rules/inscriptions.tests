import time
import ./alignment { Alignment }
import ./calendar { Day, Feast, Month, Season, Time }
import ./guidance
import ./stones { Stone }

fn riddle(figure: Figure, stone: Stone, day: Int, minute: Int) -> Riddle {
  Riddle.checked(Alignment { figure, stone, time: Time { day, minute } }) else panic("obstructed")
}

fn all_riddles() -> List<Riddle> {
  alignment.survey().filter_map(found => Riddle.checked(found))
}

test "the first verse gives the feast and the hour" {
  first = riddle(:bird, :second_step, 83, 14 * 60 + 55)
  expect verse(first) == [
    "On Lady Day, about Nones,",
    "the red bird leaves her window",
    "and alights on the spiral on the second step.",
  ]
  expect gloss(first) == "Lady Day is 25 March. Nones is rung at 15:00."
}

test "later verses give less" {
  expect verse(riddle(:key, :north_wall, 354, 670))[0] == "In December, an hour before Sext,"
  expect verse(riddle(:crown, :floor_middle, 212, 419))[0] == "In August, as the sun climbs,"
  expect verse(riddle(:hare, :floor_by_door, 83, 727))[0]
    == "On Lady Day, with the sun at its height,"
  last = riddle(:moon, :east_wall, 174, 18 * 60 + 26)
  expect verse(last)[0] == "On a day in summer, as the sun sinks," and gloss(last) == ""
}

test "every verse names its own figure and stone, and no other" {
  for posed in all_riddles() {
    words = verse(posed).join(" ")
    expect Figure.all.filter(figure => words.contains(figure.name)) == [posed.figure]
    expect Stone.all.filter(stone => words.contains(stone.title())) == [posed.stone]
  }
}

expect bell_words(9 * 60 + 29) == "about Terce"
expect bell_words(9 * 60 + 30) == "an hour past Terce"
expect bell_words(10 * 60 + 30) == "an hour before Sext"
expect bell_words(23 * 60 + 45) == "about Matins"

// What follows reads the words back as a visitor would, with a calendar and bells of her own.
const months: List<(Text, Text)> = [
  ("January", "winter"), ("February", "winter"), ("March", "spring"), ("April", "spring"),
  ("May", "spring"), ("June", "summer"), ("July", "summer"), ("August", "summer"),
  ("September", "autumn"), ("October", "autumn"), ("November", "autumn"), ("December", "winter"),
]

table date_of(feast: Str) -> Str? {
  "Hilarymas"        => "13 January"
  "Candlemas"        => "2 February"
  "St David’s Day"   => "1 March"
  "Lady Day"         => "25 March"
  "St George’s Day"  => "23 April"
  "St Dunstan’s Day" => "19 May"
  "Midsummer Day"    => "24 June"
  "Lammas"           => "1 August"
  "St Giles’s Day"   => "1 September"
  "Michaelmas"       => "29 September"
  "All Hallows"      => "1 November"
  "Midwinter Day"    => "21 December"
  else               => none
}

table hour_of(bell: Str) -> Int? {
  "Matins"   => 0
  "Lauds"    => 3
  "Prime"    => 6
  "Terce"    => 9
  "Sext"     => 12
  "Nones"    => 15
  "Vespers"  => 18
  "Compline" => 21
  else       => none
}

data Names { date: Text, month: Text, season: Text }

fn names_of(day: Day) -> Names {
  date = time.Date.parse("2027-01-01")?.plus_days(day) else panic("it's a real date")
  (month, season) = months[date.month - 1]
  Names { date: "{date.day} {month}", month, season }
}

fn fits_day(words: Str, day: Day) -> Bool {
  names = names_of(day)
  words == "In {names.month}"
    or words == "On a day in {names.season}"
    or date_of(words.strip_prefix("On ") else "") == names.date
}

fn fits_minute(words: Str, minute: Minute) -> Bool {
  (bell, hours_later) = match words.split(' ').list() {
    ["as", "the", "sun", "climbs"] => return minute < 11 * 60 + 30
    ["as", "the", "sun", "sinks"] => return minute > 12 * 60 + 30
    ["with", "the", "sun", "at", "its", "height"] => return 11 * 60 + 30 <= minute <= 12 * 60 + 30
    ["about", name] => (name, 0)
    ["an", "hour", "past", name] => (name, 1)
    ["an", "hour", "before", name] => (name, -1)
    else => return false
  }

  hour = hour_of(bell) else return false
  late_by = (minute - (hour + hours_later) * 60).floor_mod(24 * 60)
  late_by <= 29 or late_by >= 24 * 60 - 30
}

fn clues_in(posed: Riddle) -> (Text, Text) {
  opening = verse(posed)[0]
  [day, hour, ""] = opening.split(',').list() else panic("a verse opens with two clues")
  (day, hour.trim())
}

test "every verse tells the truth about its day and its hour" {
  posed = each(all_riddles())
  (day, hour) = clues_in(posed)
  expect fits_day(day, posed.time.day)
  expect fits_minute(hour, posed.time.minute)
}

test "every gloss explains just the feast and the bell that its verse names" {
  posed = each(all_riddles())
  (day, hour) = clues_in(posed)
  (feast, bell) = (day.strip_prefix("On ") else "", hour.cut_last(' ').1 else "")
  var notes = List<Text>()
  if date_of(feast) is some(date) { notes.push("{feast} is {date}.") }
  if hour_of(bell) is some(rung) { notes.push("{bell} is rung at {rung}:00.") }
  expect gloss(posed) == notes.join(" ")
}

test "every riddle's nudges give its own day and hour" {
  posed = each(all_riddles())
  (date, minute) = (names_of(posed.time.day).date, posed.time.minute)
  expect guidance.advice(posed, some(:day)) == "The builder’s day is {date}."
  expect guidance.advice(posed, some(:hour))
    == "The builder’s day is {date}, at {minute / 60}:{(minute % 60).zero_pad(2)}."
}

// Moving a stone can make a riddle of a time that none has today.
test "each kind of clue is true on every day, and at every minute" {
  for feast in Feast.all { expect fits_day(day_words(:feast(feast)), feast.day) }
  for day in 0..365 {
    expect fits_day(day_words(:month(calendar.month_of(day))), day)
    expect fits_day(day_words(:season(calendar.season_of(day))), day)
  }

  for minute in 0..24 * 60 {
    expect fits_minute(hour_words(clues.by_bell(minute)), minute)
    expect fits_minute(hour_words(clues.by_sun(minute)), minute)
  }
}

test "a clue allows just the days and the minutes that its words do" {
  all_days = Feast.all.map(feast => Days.feast(feast))
    + Month.all.map(month => Days.month(month))
    + Season.all.map(season => Days.season(season))
  for days in all_days {
    for day in 0..365 { expect days.has(day) == fits_day(day_words(days), day) }
  }

  all_hours = List.filled_by(24, hour => Hours.bell(hour)) + [Hours.climbing, :height, :sinking]
  for hours in all_hours {
    for minute in 0..24 * 60 {
      expect hours.has(minute) == fits_minute(hour_words(hours), minute)
    }
  }
}
