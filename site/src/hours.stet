// The time in the chapel.
import ./attention
import ./nudges
import ./pilgrimage
import ./rules/calendar { Time, wrap_day, wrap_minute }
import ./rules/pace

pub var time = Time { day: 96, minute: 12 * 60 + 20 }
pub var is_passing = false

// A hand on either dial stops the hours from passing.
pub fn set_day(day: Int) {
  @time.day = wrap_day(day)
  pause()
}

pub fn set_minute(minute: Int) {
  @time.minute = wrap_minute(minute)
  pause()
}

pub fn pause() { @is_passing = false }
pub fn toggle_passing() { @is_passing = not @is_passing }

task pass {
  run while @is_passing and attention.is_on_chapel

  loop {
    await sleep(pace.stay_at(@time, pilgrimage.chain.current(), nudges.given))
    @time = pace.time_after(@time)
  }
}
