// The visitor's way through the riddles, which the browser remembers.
import json { Json }
import storage
import ./attention
import ./hours
import ./rules/quest { Count, Find, Quest }
import ./rules/stones { Stone }
import ./walking

// Everyone's first chain is the same, and was picked for visiting all parts of the chapel.
const first_seed = 842

// The light has to rest for about a second and a half, so that spinning a dial can't open a stone
// by luck. The stone then slides, and lies open for a moment before its discovery covers it.
const watching_time = 1470ms
const sliding_time = 1040ms
const lying_open_time = 500ms

data Progress { seed: Int, solved: Count = 0 }
Progress is Json

live saved = storage.slot("progress", Progress { seed: first_seed })
pub live chain = Quest(@saved.value.seed, @saved.value.solved)

// Each stone goes through these in order, though she can look away and be seeking again.
pub type Stage = seeking | watching | sliding | reading(Find)

// How far she has got with watching, or the stone with sliding, from 0 to 1.
pub var share = 0.0

// The stone that has slid open, until she puts its discovery away.
var unread: Stone? = none

// A discovery is looked up in the chain, since another tab may close its stone again.
pub live stage: Stage = if slide.running {
  :sliding
} else if @unread is some(stone) and @chain.behind(stone) is some(find) {
  :reading(find)
} else if attention.is_on_chapel and @chain.is_witnessed(hours.time, walking.visitor) {
  :watching
} else {
  :seeking
}

task watch {
  run while @stage is :watching
  restart on @saved.value

  await fill_share(watching_time, 70ms)
  open_stone()
}

fn open_stone() {
  before = @saved.value
  var next = copy @chain
  stone = next.witness(hours.time, walking.visitor) else return
  solved = next.solved

  // Another tab may have got further, or begun again.
  has_opened = @saved.change(progress => {
    if progress != before { return false }
    progress.solved = solved
    true
  })

  if has_opened { slide(stone) }
}

action slide(stone: Stone) {
  restart if running

  @unread = none
  await fill_share(sliding_time, 40ms)
  await sleep(lying_open_time)
  walking.halt()
  @unread = stone
}

// Takes `share` from 0 to 1 in even steps, and rests for a tick on each.
fn fill_share(time: Duration, tick: Duration) {
  last = time / tick - 1
  for step in 0..=last {
    @share = F64(step) / F64(last)
    await sleep(tick)
  }
}

pub fn put_discovery_away() { @unread = none }

pub fn begin_again() {
  slide.stop()
  @unread = none
  @saved.set(Progress { seed: Random.below(1_000_000_000) })
}
