// The time in the chapel.
import ./attention
import ./nudges
import ./pilgrimage
import ./rules/calendar { Time, wrap_day, wrap_minute }
import ./rules/pace
import ./walking

pub var time = Time { day: 96, minute: 12 * 60 + 20 }  // She arrives on 7 April.
pub var is_passing = false

// From when she begins to watch a stone until she has read its discovery, the hours can't pass.
live can_pass = pilgrimage.stage is :seeking

// Whatever has started them, the hours never carry the light off a stone that she's watching at a
// moment that opens it, and never pass while a stone slides or behind a discovery.
tested claim if @is_passing and attention.is_on_chapel {
  not pilgrimage.chain.is_witnessed(@time, walking.visitor)
}

tested claim if @is_passing { pilgrimage.stage is not :sliding | :reading(_) }

// A hand on either dial stops the hours from passing.
pub fn set_day(day: Int) {
  @time.day = wrap_day(day)
  pause()
}

pub fn set_minute(minute: Int) {
  @time.minute = wrap_minute(minute)
  pause()
}

fn pause() { @is_passing = false }

// A request while they can't pass does nothing, and isn't remembered.
pub fn toggle_passing() { @is_passing = @can_pass and not @is_passing }

task stop_for_stone {
  run while @is_passing and not @can_pass

  pause()
}

task pass {
  run while @is_passing and attention.is_on_chapel

  loop {
    await sleep(pace.stay_at(@time, pilgrimage.chain.current(), nudges.given))
    @time = pace.time_after(@time)
  }
}
