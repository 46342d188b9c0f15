// Tells the visitor how near she is to answering a riddle.
import ./alignment { Riddle }
import ./calendar { Day, Time, minutes_in_day }
import ./chapel { Hit }
import ./clues
import ./glass { Figure }
import ./light
import ./polygon
import ./space { Point, spot }
import ./stones { Stone }
import ./visitor { Visitor }

pub fn whereabouts(riddle: Riddle, time: Time, visitor: Visitor) -> Text {
  name = riddle.figure.title
  match light.fate(riddle.figure, time) {
    :sun_is_down => "The sun is down, and the {name} sleeps."
    :window_in_shade => "The sun isn’t on the {name}’s window."
    :behind_ivy => "Ivy covers the {name}."
    :goes_out(hit) => "The {name} slips out through an opening in {stones.name_of(hit.part)}."
    :lands(hit) => "The {name} is {place(hit, riddle.stone, visitor)}"
  }
}

fn place(hit: Hit, stone: Stone, visitor: Visitor) -> Text {
  if stones.struck_by(hit) != stone {
    "on {stones.name_of(hit.part)}, {(hit.at - stone.center).length().to_fixed(1)} m from its mark."
  } else if visitor.is_watching(stone) {
    "on its mark. Keep watching…"
  } else {
    "on its mark. Go and look at {stone.title()}."
  }
}

pub table Nudge | request: Str {
  chalk         | "Chalk its path for me"
  day           | "Tell me the day"
  hour          | "Tell me the hour"
  stone         | "Tell me the stone"
}

pub fn nudge_after(figure: Figure, given: Nudge?) -> Nudge? {
  match given {
    none => :chalk
    some(:chalk) => :day
    some(:day) => :hour
    some(:hour) if not clues.is_lesson(figure) => :stone
    else => none
  }
}

// The riddle's stone, if its verse or a nudge has named it.
pub fn stone_told(riddle: Riddle, given: Nudge?) -> Stone? {
  if clues.is_lesson(riddle.figure) or given == some(:stone) { riddle.stone } else { none }
}

pub fn advice(riddle: Riddle, given: Nudge?) -> Text {
  name = riddle.figure.title
  (date, hour) = (calendar.date_text(riddle.time.day), calendar.clock_text(riddle.time.minute))
  match given {
    none => "Click the stone, in the chapel or on the plan, to walk to it. Then turn the dials until the light does as the builder says."
    some(:chalk) if clues.is_lesson(riddle.figure) => "The dots are the {name}’s path today. Turn the day until they cross the stone that’s circled in chalk, and then turn the hour."
    some(:chalk) => "The dots are the {name}’s path today. On the verse’s days, see which marked stones they cross, and then try the hour."
    some(:day) => "The builder’s day is {date}."
    some(:hour) => "The builder’s day is {date}, at {hour}."
    some(:stone) => "The builder’s day is {date}, at {hour}. His stone is {riddle.stone.title()}, circled in chalk."
  }
}

// A dot for where the figure falls every five minutes of a day, and a ring of dots on the stone if
// she's been told which it is.
pub fn chalk_dots(figure: Figure, told: Stone?, day: Day) -> List<Point> {
  var dots = if told is some(stone) { ring_on(stone) } else { List<Point>() }
  for minute in 0..minutes_in_day by 5 {
    if light.fate(figure, Time { day, minute }) is :lands(hit) { dots.push(hit.at) }
  }

  dots
}

fn ring_on(stone: Stone) -> List<Point> {
  stone.plane().place(polygon.regular(spot(0.0, 0.0), 1.0, 24).map(at => at.times(stone.extent())))
}
