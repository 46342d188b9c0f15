// The builder's words. A riddle's verse is put together from its alignment, so the two can't drift
// apart, and the later verses give less away.
import ./alignment { Riddle }
import ./calendar { Bell, Day, Feast, Minute }
import ./glass { Figure }

type DayClue = feast | month | season
type HourClue = bell | half_of_day

table clues(figure: Figure) -> (DayClue, HourClue) {
  :bird or :fish => (:feast, :bell)
  :hare          => (:feast, :half_of_day)
  :key           => (:month, :bell)
  :crown         => (:month, :half_of_day)
  :star          => (:season, :bell)
  :moon          => (:season, :half_of_day)
}

table journey(figure: Figure) -> (Str, Str) {
  :bird  => ("leaves her window", "alights on")
  :fish  => ("slips the ivy’s net", "swims to")
  :hare  => ("has no leaves to hide in", "bolts to")
  :key   => ("goes looking for its lock", "turns in")
  :crown => ("is lifted from the east", "laid on")
  :star  => ("falls out of the west", "burns on")
  :moon  => ("wakes in the sunless north", "sails to")
}

pub fn verse(riddle: Riddle) -> List<Text> {
  (day_clue, hour_clue) = clues(riddle.figure)
  (setting_out, arrival) = journey(riddle.figure)
  [
    "{day_words(day_clue, riddle.time.day)}, {hour_words(hour_clue, riddle.time.minute)},",
    "the {riddle.figure.title} {setting_out}",
    "and {arrival} {riddle.stone.title()}.",
  ]
}

// Explains the old names that a verse uses.
pub fn gloss(riddle: Riddle) -> Text {
  (day_clue, hour_clue) = clues(riddle.figure)
  var notes = List<Text>()
  if day_clue == :feast {
    notes.push("{feast_of(riddle.time.day).title} is {calendar.date_text(riddle.time.day)}.")
  }

  if hour_clue == :bell {
    bell = nearest_bell(riddle.time.minute)
    notes.push("{bell.title} is rung at {bell.hour}:00.")
  }

  notes.join(" ")
}

fn feast_of(day: Day) -> Feast { calendar.feast_on(day) else panic("riddles fall on feasts") }

fn day_words(clue: DayClue, day: Day) -> Text {
  match clue {
    :feast => "On {feast_of(day).title}"
    :month => "In {calendar.month_of(day).title}"
    :season => "On a day in {calendar.season_of(day).name}"
  }
}

fn hour_words(clue: HourClue, minute: Minute) -> Text {
  match clue {
    :bell => bell_words(minute)
    :half_of_day if (minute - 12 * 60).abs() <= 30 => "with the sun at its height"
    :half_of_day => if minute < 12 * 60 { "as the sun climbs" } else { "as the sun sinks" }
  }
}

// The time to the nearest hour, as the builder would have told it.
pub fn bell_words(minute: Minute) -> Text {
  bell = nearest_bell(minute)
  match (minute + 30) / 60 % 3 {
    0 => "about {bell.title}"
    1 => "an hour past {bell.title}"
    else => "an hour before {bell.title}"
  }
}

fn nearest_bell(minute: Minute) -> Bell { Bell.all[(minute + 90) / 180 % Bell.all.size] }

// What's hidden behind each figure's stone. Together they make a letter.
pub table message(figure: Figure) -> Str {
  :bird  => "Alys, you were six when you asked me where the sunlight goes. I have been thirty years answering."
  :fish  => "I made the fish for the morning you fell in the millpond, and came up laughing."
  :hare  => "The hare is for how you hid at bedtime. I always knew where. I only liked to look."
  :key   => "After the fever I locked your door, and for a year I cut no stone at all."
  :crown => "Then the violets came up where you used to plait them, just as if you had asked them to."
  :star  => "So I learned the sun’s whole road. Nothing that it touches is left for good. It is only left until next year."
  :moon  => "And you, stranger, who waited with me for the light: say her name once, aloud. That is where it goes."
}
