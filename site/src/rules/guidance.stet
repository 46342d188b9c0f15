// Tells the visitor how near she is to answering a riddle.
import ./alignment { Riddle }
import ./calendar { Day, Time, minutes_in_day }
import ./chapel { Hit }
import ./clues { Clue }
import ./glass { Figure }
import ./light { Fate }
import ./polygon
import ./space { Point, spot }
import ./stones { Stone }
import ./visitor { Visitor }

pub fn whereabouts(riddle: Riddle, given: Nudge?, time: Time, visitor: Visitor) -> Text {
  // Until the moment fits or she asks for the stone, the words are made without knowing which it
  // is.
  spec fits = alignment.stone_under(riddle.figure, time) == riddle.stone
    and riddle.clue.allows(riddle.stone, time)
  claim if riddle.figure is not :bird | :fish and given != some(:stone) and not fits {
    result == sighting(riddle.figure, riddle.clue, none, time)
  }

  clue = riddle.binding_clue() else return whereabouts_in_lesson(riddle, time, visitor)
  if not riddle.is_answered_at(time) {
    return sighting(riddle.figure, clue, stone_told(riddle, given), time)
  }

  call = if visitor.is_watching(riddle.stone) { "Keep watching…" } else { "Go and look at it." }
  "The {riddle.figure.title} is on {riddle.stone.title()}. {call}"
}

// She knows the stone and any moment will do, so all that's left to tell is how far off it is.
fn whereabouts_in_lesson(riddle: Riddle, time: Time, visitor: Visitor) -> Text {
  (figure, stone) = (riddle.figure, riddle.stone)
  if not riddle.is_answered_at(time) { return fate_words(figure, light.fate(figure, time), stone) }
  if visitor.is_watching(stone) { return "The {figure.title} is on its mark. Keep watching…" }
  "The {figure.title} is on its mark. Go and look at {stone.title()}."
}

// Describes a moment that doesn't answer a later riddle. It's given only what she has been told, so
// it can't give the stone away.
fn sighting(figure: Figure, clue: Clue, told: Stone?, time: Time) -> Text {
  fate = light.fate(figure, time)
  if fate is :lands(hit) and stones.struck_by(hit) is some(stone) {
    miss = clue.miss(stone, time) else panic("a verse has only one answer")
    "The {figure.title} is on {stone.title()}{distance(hit, told)}, but the {miss.name} is wrong."
  } else {
    fate_words(figure, fate, told)
  }
}

fn fate_words(figure: Figure, fate: Fate, told: Stone?) -> Text {
  name = figure.title
  match fate {
    :sun_is_down => "The sun is down, and the {name} sleeps."
    :window_in_shade => "The sun isn’t on the {name}’s window."
    :behind_ivy => "Ivy covers the {name}."
    :goes_out(hit) => "The {name} slips out through an opening in {stones.name_of(hit.part)}."
    :lands(hit) => "The {name} is on {stones.name_of(hit.part)}{distance(hit, told)}."
  }
}

fn distance(hit: Hit, told: Stone?) -> Text {
  stone = told else return ""
  if stones.struck_by(hit) == stone { return "" }
  ", {(hit.at - stone.center).length().to_fixed(1)} m from its mark"
}

pub table Nudge | request: Str {
  chalk         | "Chalk its path for me"
  day           | "Tell me the day"
  hour          | "Tell me the hour"
  stone         | "Tell me the stone"
}

pub fn nudge_after(riddle: Riddle, given: Nudge?) -> Nudge? {
  match given {
    none => :chalk
    some(:chalk) => :day
    some(:day) => :hour
    some(:hour) if riddle.stone_in_verse() is none => :stone
    else => none
  }
}

// The riddle's stone, if its verse or a nudge has named it.
pub fn stone_told(riddle: Riddle, given: Nudge?) -> Stone? {
  if given == some(:stone) { riddle.stone } else { riddle.stone_in_verse() }
}

pub fn advice(riddle: Riddle, given: Nudge?) -> Text {
  (date, hour) = (calendar.date_text(riddle.time.day), calendar.clock_text(riddle.time.minute))
  knows_stone = stone_told(riddle, given) is not none
  match given {
    none if knows_stone => "Click the stone, in the chapel or on the plan, to walk to it. Then turn the dials until the light does as the builder says."
    none => "Follow the light: turn the dials within their pink marks until the {riddle.figure.title} rests on a marked stone."
    some(:chalk) if knows_stone => "The dots are its path today. Turn the day until they cross the stone that’s circled in chalk, then the hour."
    some(:chalk) => "The dots are its path today. On the verse’s days, see which marked stones they cross, and then try the hour."
    some(:day) => "The builder’s day is {date}."
    some(:hour) => "The builder’s day is {date}, at {hour}."
    some(:stone) => "The builder’s day is {date}, at {hour}. His stone is {riddle.stone.title()}, circled in chalk."
  }
}

// A dot for where the figure falls every five minutes of a day, and a ring of dots on the stone if
// she's been told which it is.
pub fn chalk_dots(figure: Figure, told: Stone?, day: Day) -> List<Point> {
  var dots = if told is some(stone) { ring_on(stone) } else { List<Point>() }
  for minute in 0..minutes_in_day by 5 {
    if light.fate(figure, Time { day, minute }) is :lands(hit) { dots.push(hit.at) }
  }

  dots
}

fn ring_on(stone: Stone) -> List<Point> {
  stone.plane().place(polygon.regular(spot(0.0, 0.0), 1.0, 24).map(at => at.times(stone.extent())))
}
