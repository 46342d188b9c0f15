// Lets a test write a day and a minute as the dials show them. This goes by a real calendar, and
// not by the chapel's.
import time
import ./calendar { Day, Minute, Time }

const months: List<Text> = [
  "January", "February", "March", "April", "May", "June", "July", "August", "September", "October",
  "November", "December",
]

const dates: List<Text> = List.filled_by(365, day => {
  date = time.Date.parse("2027-01-01")?.plus_days(day) else panic("it's a real date")
  "{date.day} {months[date.month - 1]}"
})

pub fn date_of(day: Day) -> Text { dates[day] }

pub fn day_of(date: Str) -> Day {
  dates.find_where(other => other == date) else panic("no such date")
}

pub fn minute_of(clock: Str) -> Minute {
  [hour, minute] =
    clock.split(':').list().filter_map(number => number.to_int()) else panic("no such time")
  hour * 60 + minute
}

pub fn time_of(date: Str, clock: Str) -> Time {
  Time { day: day_of(date), minute: minute_of(clock) }
}

expect time_of("25 March", "14:55") == Time { day: 83, minute: 895 }
expect time_of("31 December", "0:09") == Time { day: 364, minute: 9 }
