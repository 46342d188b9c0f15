import ./dates { day_of, minute_of, time_of }

fn days_in(days: Days) -> List<Int> { List.filled_by(365, day => day).filter(day => days.has(day)) }

// The first and the last minute that are allowed, and how many are.
fn minutes_in(hours: Hours) -> (Text, Text, Int) {
  allowed = List.filled_by(1440, minute => minute).filter(minute => hours.has(minute))
  (calendar.clock_text(allowed[0]), calendar.clock_text(allowed[allowed.size - 1]), allowed.size)
}

test "bell words and the sun's height allow just their own minutes" {
  expect minutes_in(:bell(9)) == ("8:30", "9:29", 60)
  expect minutes_in(:bell(12)) == ("11:30", "12:29", 60)
  expect minutes_in(:bell(0)) == ("0:00", "23:59", 60)
  expect minutes_in(:climbing) == ("0:00", "11:29", 690)
  expect minutes_in(:height) == ("11:30", "12:30", 61)
  expect minutes_in(:sinking) == ("12:31", "23:59", 689)
}

test "a feast, a month and a season allow just their own days" {
  expect days_in(:feast(:lady_day)) == [day_of("25 March")]
  expect days_in(:month(:january)) == List.filled_by(31, day => day)
  expect days_in(:season(:spring)) == List.filled_by(92, day => day_of("1 March") + day)
}

test "the day is wrong before the hour, and the hour before the setting" {
  clue = Clue { days: :season(:summer), hours: :bell(17), setting: :floor }
  expect clue.miss(:first_step, time_of("1 September", "17:30")) == some(:day)
  expect clue.miss(:first_step, time_of("31 August", "17:30")) == some(:hour)
  expect clue.miss(:first_step, time_of("31 August", "17:29")) == some(:setting)
  expect clue.miss(:floor_east, time_of("31 August", "17:29")) is none
}

test "the altar and the tomb are in no setting" {
  (stone, setting) = (each(Stone.altar, Stone.tomb), each(Setting.all))
  (clue, time) = (Clue { days: :month(:january), hours: :climbing }, time_of("1 January", "0:00"))
  expect clue.allows(stone, time) and not Clue { ..clue, setting }.allows(stone, time)
}

// No riddle today gets from a season as far as its month, but moving a stone could change that.
test "a season gives way to the month before the feast, and a feast never gives way" {
  (feast, minute) = (Feast.dunstan, minute_of("5:37"))
  expect ever_closer(least(:moon, feast, minute), :west_wall, feast, minute) == [
    Clue { days: :season(:spring), hours: :climbing },
    Clue { days: :season(:spring), hours: :bell(6) },
    Clue { days: :season(:spring), hours: :bell(6), setting: :wall },
    Clue { days: :month(:may), hours: :bell(6), setting: :wall },
    Clue { days: :feast(:dunstan), hours: :bell(6), setting: :wall },
  ]
  expect ever_closer(least(:hare, feast, minute), :west_wall, feast, minute)
    .all(clue => clue.days == :feast(feast))
}

fn Span.has(self, position: Int) -> Bool {
  if @first <= @last {
    @first <= position <= @last
  } else {
    position >= @first or position <= @last
  }
}

test "a span holds just what its clue allows, even round the end of a dial" (
  days: Days,
  hours: Hours,
) {
  (day_span, minute_span) = (days.span(), hours.span())
  for day in 0..365 { expect day_span.has(day) == days.has(day) }
  for minute in 0..1440 { expect minute_span.has(minute) == hours.has(minute) }
}

expect Days.season(:winter).span()
  == Span { first: day_of("1 December"), last: day_of("28 February") }

expect Hours.bell(0).span() == Span { first: minute_of("23:30"), last: minute_of("0:29") }
