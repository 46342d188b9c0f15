// Help with the current riddle, given a little at a time.
import ./hours
import ./pilgrimage
import ./rules/alignment { Riddle }
import ./rules/guidance { Nudge }
import ./rules/quest { Quest }
import ./rules/space { Point }

// Each request appears where the last one was, so she's given this long to see that it has changed.
const rest_ms = 500.0

// A nudge is kept with the chain as it stood, so the next riddle or a new chain starts without one.
var latest: (Quest, Nudge)? = none

// When she pressed for the last nudge, by the event's clock, since a slow device hears of it late.
var pressed_at: F64? = none

pub live given: Nudge? = match @latest {
  some((chain, nudge)) if pilgrimage.chain == chain => nudge
  else => none
}

live today = hours.time.day

pub live chalk: List<Point> = match pilgrimage.chain.current() {
  some(riddle) if @given is not none =>
    guidance.chalk_dots(riddle.figure, guidance.stone_told(riddle, @given), @today)
  else => []
}

fn ask_for(nudge: Nudge, press: PointerEvent) {
  is_too_soon = @pressed_at is some(last) and press.time_stamp - last <= rest_ms

  // A slow double click can take longer than that.
  if is_too_soon or press.click_count == 2 { return }
  @latest = (pilgrimage.chain, nudge)
  @pressed_at = press.time_stamp
}

pub view Nudges(riddle: Riddle) {
  live next = guidance.nudge_after(riddle, @given)

  <p class="advice" role="status">{guidance.advice(riddle, @given)}</p>
  <button
    class="link"
    disabled={@next is none}
    on.click={if @next is some(nudge) { ask_for(nudge, event) }}
  >
    {@next?.request else "That’s all there is to tell"}
  </button>
}
