// Where the visitor is, and the keys and orders that move her.
import ./rules/route { Walk }
import ./rules/space { Spot, heading, spot }
import ./rules/stones { Stone }
import ./rules/visitor { on_arrival }

const meters_a_second = 3.0
const radians_a_second = 1.7

type Move = forward | back | left | right | turn_left | turn_right | look_up | look_down

// Keys go by their place on the keyboard, so Shift or another layout makes no difference.
table move_for(code: Str) -> Move? {
  "KeyW" or "ArrowUp"   => :forward
  "KeyS" or "ArrowDown" => :back
  "KeyA"                => :left
  "KeyD"                => :right
  "ArrowLeft"           => :turn_left
  "ArrowRight"          => :turn_right
  "KeyR"                => :look_up
  "KeyF"                => :look_down
  else                  => none
}

pub var visitor = on_arrival
var walk: Walk? = none

// The codes of the keys that are down. Two keys can have the same move, and be let go separately.
var held = Set<Text>()

pub fn go_to(goal: Spot) { @walk = route.to_spot(@visitor.at, goal) }
pub fn go_to_stone(stone: Stone) { @walk = route.to_stone(@visitor.at, stone) }

pub fn halt() {
  @walk = none
  release_keys()
}

pub fn look(left: F64, up: F64) {
  @walk = none
  @visitor.turn(left, up)
}

pub fn is_walking_key(event: KeyEvent) -> Bool {
  move_for(event.code) is not none and not (event.ctrl or event.alt or event.meta)
}

pub fn hold_key(event: KeyEvent) {
  require is_walking_key(event)

  @held.add(event.code)
  @walk = none
  event.prevent_default()
}

pub fn release_key(event: KeyEvent) { @held.swap_remove(event.code) }
pub fn release_keys() { @held = Set<Text>() }

task move {
  run while @walk is not none or @held.size > 0

  var last_frame = await Window.next_frame()
  loop {
    now = await Window.next_frame()

    // A hidden tab gets no frames, and one long step could carry her through a pillar.
    seconds = min(now - last_frame, 200.0) / 1000.0
    last_frame = now
    follow_keys(seconds)
    if edit @walk is some(walk) and not walk.advance(edit @visitor, seconds) { @walk = none }
  }
}

fn follow_keys(seconds: F64) {
  if @held.size == 0 { return }
  turn = radians_a_second * seconds
  @visitor.turn(axis(:turn_left, :turn_right) * turn, axis(:look_up, :look_down) * turn)
  way = spot(axis(:forward, :back), axis(:left, :right)).normalize_or_zero()
  @visitor.step(way.rotate(heading(@visitor.yaw)) * meters_a_second * seconds)
}

fn axis(more: Move, less: Move) -> F64 { push(more) - push(less) }

fn push(way: Move) -> F64 {
  if @held.any(code => move_for(code) == way) { 1.0 } else { 0.0 }
}
