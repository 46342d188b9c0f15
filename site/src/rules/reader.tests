// Reads a verse's words back as a visitor would, with a calendar and bells of her own. It's kept
// apart from the code that writes and searches verses, since it's what checks that code.
import ./alignment { Riddle }
import ./calendar { Day, Minute }
import ./dates { date_of }
import ./inscriptions { verse }

table season_of(month: Str) -> Str {
  "March" or "April" or "May"            => "spring"
  "June" or "July" or "August"           => "summer"
  "September" or "October" or "November" => "autumn"
  else                                   => "winter"
}

pub table date_of_feast(feast: Str) -> Str? {
  "Hilarymas"        => "13 January"
  "Candlemas"        => "2 February"
  "St David’s Day"   => "1 March"
  "Lady Day"         => "25 March"
  "St George’s Day"  => "23 April"
  "St Dunstan’s Day" => "19 May"
  "Midsummer Day"    => "24 June"
  "Lammas"           => "1 August"
  "St Giles’s Day"   => "1 September"
  "Michaelmas"       => "29 September"
  "All Hallows"      => "1 November"
  "Midwinter Day"    => "21 December"
  else               => none
}

pub table hour_of(bell: Str) -> Int? {
  "Matins"   => 0
  "Lauds"    => 3
  "Prime"    => 6
  "Terce"    => 9
  "Sext"     => 12
  "Nones"    => 15
  "Vespers"  => 18
  "Compline" => 21
  else       => none
}

pub data Names { date: Text, month: Text, season: Text }

pub fn names_of(day: Day) -> Names {
  date = date_of(day)
  month = date.cut(' ').1 else panic("a date has a month")
  Names { date, month, season: season_of(month) }
}

pub fn fits_day(words: Str, day: Day) -> Bool {
  names = names_of(day)
  words == "In {names.month}"
    or words == "On a day in {names.season}"
    or date_of_feast(words.strip_prefix("On ") else "") == names.date
}

pub fn fits_minute(words: Str, minute: Minute) -> Bool {
  (bell, hours_later) = match words.split(' ').list() {
    ["as", "the", "sun", "climbs"] => return minute < 11 * 60 + 30
    ["as", "the", "sun", "sinks"] => return minute > 12 * 60 + 30
    ["with", "the", "sun", "at", "its", "height"] => return 11 * 60 + 30 <= minute <= 12 * 60 + 30
    ["about", name] => (name, 0)
    ["an", "hour", "past", name] => (name, 1)
    ["an", "hour", "before", name] => (name, -1)
    else => return false
  }

  hour = hour_of(bell) else return false
  late_by = (minute - (hour + hours_later) * 60).floor_mod(24 * 60)
  late_by <= 29 or late_by >= 24 * 60 - 30
}

pub fn clues_in(posed: Riddle) -> (Text, Text) {
  opening = verse(posed)[0]
  [day, hour, ""] = opening.split(',').list() else panic("a verse opens with two clues")
  (day, hour.trim())
}

pub fn is_later(posed: Riddle) -> Bool { posed.figure is not :bird | :fish }
