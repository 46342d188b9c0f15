import time

test "every date agrees with a real calendar" {
  day = each(0..days_in_year)
  date = time.Date.parse("2027-01-01")?.plus_days(day) else panic("it's a real date")
  expect date_text(day) == "{date.day} {Month.all[date.month - 1].title}"
}

test "the feasts fall on their traditional dates" {
  expect Feast.all.map(feast => date_text(feast.day)) == [
    "13 January", "2 February", "1 March", "25 March", "23 April", "19 May", "24 June", "1 August",
    "1 September", "29 September", "1 November", "21 December",
  ]
}

expect clock_text(0) == "0:00" and clock_text(545) == "9:05" and clock_text(1439) == "23:59"
expect wrap_day(-1) == 364 and wrap_day(365) == 0
expect wrap_minute(-2) == 1438 and wrap_minute(1441) == 1
expect feast_on(83) == some(:lady_day) and feast_on(84) is none
expect season_of(58) == :winter and season_of(59) == :spring and season_of(334) == :winter
