// The visitor's way through the riddles, which the browser remembers.
import json { Json }
import storage
import ./attention
import ./hours
import ./rules/quest { Count, Find, Quest }
import ./rules/stones { Stone }
import ./walking

// Everyone's first chain is the same, and was picked for visiting all parts of the chapel.
const first_seed = 842

data Progress { seed: Int, solved: Count = 0 }
Progress is Json

live saved = storage.slot("progress", Progress { seed: first_seed })
pub live chain = Quest(@saved.value.seed, @saved.value.solved)

// These run from 0 to 1: how long she has watched an alignment, and how far the newest stone has
// slid open.
var watched = 0.0
pub var slid = 1.0

// The stone that she has just opened, while she reads what's behind it. That's looked up in the
// chain, since another tab may close the stone again.
var unread: Stone? = none
pub live discovery: Find? = if @unread is some(stone) { @chain.behind(stone) } else { none }

pub live is_busy = unveil.running or @discovery is not none

pub live is_witnessing =
  attention.is_on_chapel and not @is_busy and @chain.is_witnessed(hours.time, walking.visitor)

pub live vigil = if @is_witnessing { @watched } else { 0.0 }

// The light has to rest for a moment, so that spinning a dial can't open a stone by luck.
task keep_vigil {
  run while @is_witnessing
  restart on @saved.value

  for tick in 0..=20 {
    @watched = F64(tick) / 20.0
    await sleep(70ms)
  }

  open_stone()
}

fn open_stone() {
  before = @saved.value
  var next = copy @chain
  stone = next.witness(hours.time, walking.visitor) else return
  solved = next.solved

  // Another tab may have got further, or begun again.
  has_opened = @saved.change(progress => {
    if progress != before { return false }
    progress.solved = solved
    true
  })

  if has_opened { unveil(stone) }
}

action unveil(stone: Stone) {
  restart if running

  @unread = none
  for tick in 0..=25 {
    @slid = F64(tick) / 25.0
    await sleep(40ms)
  }

  await sleep(500ms)
  walking.halt()
  @unread = stone
}

pub fn put_discovery_away() { @unread = none }

pub fn begin_again() {
  unveil.stop()
  @slid = 1.0
  @unread = none
  @saved.set(Progress { seed: Random.below(1_000_000_000) })
}
