// Help with the current riddle, given a little at a time.
import ./hours
import ./pilgrimage
import ./rules/alignment { Riddle }
import ./rules/guidance { Nudge }
import ./rules/quest { Quest }
import ./rules/space { Point }

// A nudge is kept with the chain as it stood, so the next riddle or a new chain starts without one.
var latest: (Quest, Nudge)? = none

pub live given: Nudge? = match @latest {
  some((chain, nudge)) if pilgrimage.chain == chain => nudge
  else => none
}

live today = hours.time.day

pub live chalk: List<Point> = match pilgrimage.chain.current() {
  some(riddle) if @given is not none =>
    guidance.chalk_dots(riddle.figure, guidance.stone_told(riddle, @given), @today)
  else => []
}

pub view Nudges(riddle: Riddle) {
  live next = guidance.nudge_after(riddle.figure, @given)

  <p class="advice" role="status">{guidance.advice(riddle, @given)}</p>
  <button
    class="link"
    disabled={@next is none}
    on.click={if @next is some(nudge) { @latest = (pilgrimage.chain, nudge) }}
  >
    {@next?.request else "That’s all there is to tell"}
  </button>
}
