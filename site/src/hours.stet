// The time in the chapel.
import ./attention
import ./rules/calendar { Time, minutes_in_day, wrap_day, wrap_minute }
import ./rules/sun

pub var time = Time { day: 96, minute: 12 * 60 + 20 }
pub var is_passing = false

// A hand on either dial stops the hours from passing.
pub fn set_day(day: Int) {
  @time.day = wrap_day(day)
  pause()
}

pub fn set_minute(minute: Int) {
  @time.minute = wrap_minute(minute)
  pause()
}

pub fn pause() { @is_passing = false }
pub fn toggle_passing() { @is_passing = not @is_passing }

// There's little to see at night, so it goes by faster.
task pass {
  run while @is_passing and attention.is_on_chapel

  loop {
    await sleep(40ms)
    minute = @time.minute + (if sun.altitude(@time) > -6.0 { 1 } else { 10 })
    @time = Time { day: wrap_day(@time.day + minute / minutes_in_day), minute: wrap_minute(minute) }
  }
}
