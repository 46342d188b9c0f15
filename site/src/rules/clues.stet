// What a verse tells of its alignment, and which days, hours and stones that allows.
import ./calendar { Day, Feast, Hour, Minute, Month, Season, Time, days_in_year, minutes_in_day }
import ./chapel { Part }
import ./glass { Figure }
import ./stones { Stone }

pub type Days = feast(Feast) | month(Month) | season(Season)
pub type Hours = bell(Hour) | climbing | height | sinking

// What a verse can say that its stone is set in.
pub table Setting | title: Str {
  floor           | "the floor"
  steps           | "the steps"
  pillar          | "a pillar"
  wall            | "a wall"
}

// A clue with no setting allows any stone.
pub data Clue { days: Days, hours: Hours, setting: Setting? = none }

pub fn Days.has(self, day: Day) -> Bool {
  match self {
    :feast(feast) => day == feast.day
    :month(month) => calendar.month_of(day) == month
    :season(season) => calendar.season_of(day) == season
  }
}

pub fn Hours.has(self, minute: Minute) -> Bool {
  // These are README.md's figures. "About Terce" is 8:30 to 9:29.
  claim result == match self {
    :bell(hour) => (minute - (hour * 60 - 30)).floor_mod(24 * 60) < 60
    :climbing => minute < 11 * 60 + 30
    :height => 11 * 60 + 30 <= minute <= 12 * 60 + 30
    :sinking => minute > 12 * 60 + 30
  }

  self == by_bell(minute) or self == by_sun(minute)
}

// A run of a dial's positions. If it goes round past the dial's end, `last` is less than `first`.
pub data Span { first: Int, last: Int }

pub fn Days.span(self) -> Span { span_in(List.filled_by(days_in_year, day => @has(day))) }

pub fn Hours.span(self) -> Span {
  span_in(List.filled_by(minutes_in_day, minute => @has(minute)))
}

fn span_in(allowed: [Bool]) -> Span {
  var span = Span { first: 0, last: allowed.size - 1 }
  for i, is_allowed in allowed {
    next = (i + 1) % allowed.size
    if allowed[next] and not is_allowed { span.first = next }
    if is_allowed and not allowed[next] { span.last = i }
  }

  span
}

pub fn by_bell(minute: Minute) -> Hours { :bell(calendar.nearest_hour(minute)) }

pub fn by_sun(minute: Minute) -> Hours {
  if (minute - 12 * 60).abs() <= 30 { return :height }
  if minute < 12 * 60 { :climbing } else { :sinking }
}

table setting_of(part: Part) -> Setting? {
  :floor     => :floor
  :steps     => :steps
  :pillar(_) => :pillar
  :wall(_)   => :wall
  else       => none
}

pub type Miss = day | hour | setting

// The first thing that's wrong with seeing the figure on this stone at this time.
pub fn Clue.miss(self, stone: Stone, time: Time) -> Miss? {
  if not @days.has(time.day) { return :day }
  if not @hours.has(time.minute) { return :hour }
  if @setting is not none and @setting != setting_of(stone.part) { return :setting }
  none
}

pub fn Clue.allows(self, stone: Stone, time: Time) -> Bool { @miss(stone, time) is none }

// The least that a figure's verse tells. The later figures give less away.
pub fn least(figure: Figure, feast: Feast, minute: Minute) -> Clue {
  days: Days = match figure {
    :bird | :fish | :hare => :feast(feast)
    :key | :crown => :month(calendar.month_of(feast.day))
    :star | :moon => :season(calendar.season_of(feast.day))
  }

  Clue {
    days,
    hours: if figure is :hare | :crown | :moon { by_sun(minute) } else { by_bell(minute) },
  }
}

// A clue, and then what it becomes as one more thing is told: the bell, the setting, the month and
// the feast. Telling what's already told or implied leaves it as it was.
pub fn ever_closer(loosest: Clue, stone: Stone, feast: Feast, minute: Minute) -> List<Clue> {
  with_bell = Clue { ..loosest, hours: by_bell(minute) }
  with_setting = Clue { ..with_bell, setting: setting_of(stone.part) }
  month: Days = if loosest.days is :season(_) {
    :month(calendar.month_of(feast.day))
  } else {
    loosest.days
  }

  [
    loosest,
    with_bell,
    with_setting,
    Clue { ..with_setting, days: month },
    Clue { ..with_setting, days: :feast(feast) },
  ]
}
