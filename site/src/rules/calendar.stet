// The chapel's calendar. Every year has 365 days, and the hours are a sundial's, so the sun is due
// south at 12:00.

pub const days_in_year = 365
pub const minutes_in_day = 1440

// Day 0 is the first of January.
pub type Day = Int where 0 <= it < days_in_year
pub type Minute = Int where 0 <= it < minutes_in_day
pub type Hour = Int where 0 <= it < 24

// Where the two dials stand.
pub data Time { day: Day, minute: Minute }

pub table Month | title: Str  | first_day: Day {
  january       | "January"   | 0
  february      | "February"  | 31
  march         | "March"     | 59
  april         | "April"     | 90
  may           | "May"       | 120
  june          | "June"      | 151
  july          | "July"      | 181
  august        | "August"    | 212
  september     | "September" | 243
  october       | "October"   | 273
  november      | "November"  | 304
  december      | "December"  | 334
}

// The days that the builder aimed his windows at.
pub table Feast | title: Str         | day: Day {
  hilary        | "Hilarymas"        | 12
  candlemas     | "Candlemas"        | 32
  david         | "St David’s Day"   | 59
  lady_day      | "Lady Day"         | 83
  george        | "St George’s Day"  | 112
  dunstan       | "St Dunstan’s Day" | 138
  midsummer     | "Midsummer Day"    | 174
  lammas        | "Lammas"           | 212
  giles         | "St Giles’s Day"   | 243
  michaelmas    | "Michaelmas"       | 271
  all_hallows   | "All Hallows"      | 304
  midwinter     | "Midwinter Day"    | 354
}

// The bells that divide the day, three hours apart.
pub table Bell | title: Str | hour: Int {
  matins       | "Matins"   | 0
  lauds        | "Lauds"    | 3
  prime        | "Prime"    | 6
  terce        | "Terce"    | 9
  sext         | "Sext"     | 12
  nones        | "Nones"    | 15
  vespers      | "Vespers"  | 18
  compline     | "Compline" | 21
}

pub type Season = winter | spring | summer | autumn

pub table season_of(day: Day) -> Season {
  59..=150  => :spring
  151..=242 => :summer
  243..=333 => :autumn
  else      => :winter
}

// The dials are round, so counting past either end comes back in at the other.
pub fn wrap_day(count: Int) -> Day { count.floor_mod(days_in_year) }
pub fn wrap_minute(count: Int) -> Minute { count.floor_mod(minutes_in_day) }

pub fn nearest_hour(minute: Minute) -> Hour { (minute + 30) / 60 % 24 }

pub fn feast_on(day: Day) -> Feast? { Feast.all.first_where(feast => feast.day == day) }

pub fn month_of(day: Day) -> Month {
  Month.all.last_where(month => month.first_day <= day) else panic("January starts at 0")
}

pub fn date_text(day: Day) -> Text {
  month = month_of(day)
  "{day - month.first_day + 1} {month.title}"
}

pub fn clock_text(minute: Minute) -> Text { "{minute / 60}:{(minute % 60).zero_pad(2)}" }
