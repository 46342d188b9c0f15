// The builder's words. A riddle's verse is put together from its clue, so the words say just what
// the rules go by.
import ./alignment { Riddle }
import ./calendar { Bell, Hour, Minute }
import ./clues { Days, Hours, Setting }
import ./glass { Figure }

table journey(figure: Figure) -> (Str, Str) {
  :bird  => ("leaves her window", "alights on")
  :fish  => ("slips the ivy’s net", "swims to")
  :hare  => ("has no leaves to hide in", "bolts for cover")
  :key   => ("goes looking for its lock", "finds it waiting")
  :crown => ("is lifted from the east", "laid gently down")
  :star  => ("falls out of the west", "lies burning")
  :moon  => ("wakes in the sunless north", "sails to her harbor")
}

pub fn verse(riddle: Riddle) -> List<Text> {
  (departure, arrival) = journey(riddle.figure)
  place = if riddle.stone_in_verse() is some(stone) {
    " {stone.title()}"
  } else {
    setting_words(riddle.clue.setting)
  }

  [
    "{day_words(riddle.clue.days)}, {hour_words(riddle.clue.hours)},",
    "the {riddle.figure.title} {departure}",
    "and {arrival}{place}.",
  ]
}

// Explains the old names that a verse uses.
pub fn gloss(riddle: Riddle) -> Text {
  var notes = List<Text>()
  if riddle.clue.days is :feast(feast) {
    notes.push("{feast.title} is {calendar.date_text(feast.day)}.")
  }

  if riddle.clue.hours is :bell(hour) {
    bell = nearest_bell(hour)
    notes.push("{bell.title} is rung at {bell.hour}:00.")
  }

  notes.join(" ")
}

fn day_words(days: Days) -> Text {
  match days {
    :feast(feast) => "On {feast.title}"
    :month(month) => "In {month.title}"
    :season(season) => "On a day in {season.name}"
  }
}

fn hour_words(hours: Hours) -> Text {
  match hours {
    :bell(hour) if hour % 3 == 0 => "about {nearest_bell(hour).title}"
    :bell(hour) if hour % 3 == 1 => "an hour past {nearest_bell(hour).title}"
    :bell(hour) => "an hour before {nearest_bell(hour).title}"
    :climbing => "as the sun climbs"
    :height => "with the sun at its height"
    :sinking => "as the sun sinks"
  }
}

fn setting_words(told: Setting?) -> Text {
  if told is some(setting) { " on {setting.title}" } else { "" }
}

// The time to the nearest hour, as the builder would have told it.
pub fn bell_words(minute: Minute) -> Text { hour_words(clues.by_bell(minute)) }

fn nearest_bell(hour: Hour) -> Bell { Bell.all[(hour + 1) / 3 % Bell.all.size] }

// What's hidden behind each figure's stone. Together they make a letter.
pub table message(figure: Figure) -> Str {
  :bird  => "Alys, you were six when you asked me where the sunlight goes. I have been thirty years answering."
  :fish  => "I made the fish for the morning you fell in the millpond, and came up laughing."
  :hare  => "The hare is for how you hid at bedtime. I always knew where. I only liked to look."
  :key   => "After the fever I locked your door, and for a year I cut no stone at all."
  :crown => "Then the violets came up where you used to plait them, just as if you had asked them to."
  :star  => "So I learned the sun’s whole road. Nothing that it touches is left for good. It is only left until next year."
  :moon  => "And you, stranger, who waited with me for the light: say her name once, aloud. That is where it goes."
}
