// Where the visitor can stand, and what she can see from there.
import math { pi, tau }
import ./chapel
import ./solid { Solid }
import ./space { Point, Spot, heading, point, spot }
import ./stones { Stone }

const eye_height = 1.85
const body_radius = 0.4
const steepest_look = 1.25

// To witness a stone, she has to be this near it, and looking within 35 degrees of it.
const witness_range = 4.5
const witness_cone = 35.0.to_radians().cos()

// `yaw` is counted from the east toward the north, and `pitch` up from level.
pub type Visitor { pub readonly at: Spot, pub readonly yaw: F64, pub readonly pitch: F64 }
  // Only this file can move her, so this holds for the keys, a click and any way that's added.
  claim can_stand(@at)

pub fn Visitor.new(at: Spot, yaw: F64 = 0.0, pitch: F64 = 0.0) -> Visitor {
  require can_stand(at)

  Visitor { at, yaw, pitch }
}

pub const on_arrival = Visitor(spot(7.3, 1.3), yaw: -0.6, pitch: 0.05)

const obstacles: List<Solid> = chapel.blocks
  .filter(block => block.part != :steps and block.solid.low.z < eye_height)
  .map(block => block.solid)

pub fn can_stand(at: Spot) -> Bool {
  body_radius <= at.x <= chapel.length - body_radius
    and at.y.abs() <= chapel.half_width - body_radius
    and obstacles.all(obstacle => obstacle.distance_on_plan(at) >= body_radius)
}

// Her eyes rise smoothly as she climbs the steps, as if those were a ramp.
pub fn Visitor.eye(self) -> Point {
  climbed = chapel.step_edges.sum(edge => (@at.x - edge + 0.5).clamp(0.0, 1.0))
  point(@at.x, @at.y, eye_height + climbed * chapel.step_rise)
}

pub fn Visitor.gaze(self) -> Point {
  level = heading(@yaw) * @pitch.cos()
  point(level.x, level.y, @pitch.sin())
}

// Returns false, and leaves her where she was, if there's no room to stand there.
pub fn Visitor.move_to(edit self, to: Spot) -> ignorable Bool {
  claim result == can_stand(to)
  claim identical(@at, if result { to } else { old @at })

  if not can_stand(to) { return false }
  @at = to
  true
}

// Takes a short step, or slides along whatever is in the way.
pub fn Visitor.step(edit self, by: Spot) {
  for to in [@at + by, @at + spot(by.x, 0.0), @at + spot(0.0, by.y)] {
    if @move_to(to) { return }
  }
}

pub fn Visitor.turn(edit self, left: F64, up: F64) {
  @yaw = (@yaw + left).floor_mod(tau)
  @pitch = (@pitch + up).clamp(-steepest_look, steepest_look)
}

// Turns a share of the way to a point, by the shorter way round.
pub fn Visitor.turn_toward(edit self, target: Point, share: F64) {
  line = target - @eye()
  left = (line.y.atan2(line.x) - @yaw + pi).floor_mod(tau) - pi
  @turn(left * share, (line.z.atan2(line.xy().length()) - @pitch) * share)
}

pub fn facing(stone: Stone, from: Spot) -> Visitor {
  var visitor = Visitor(from)
  visitor.turn_toward(stone.center, 1.0)
  visitor
}

pub fn Visitor.is_watching(self, stone: Stone) -> Bool {
  // These are README.md's figures, written out so that the constants can't drift from them.
  spec to_stone = stone.center - @eye()
  spec is_near = to_stone.length() <= 4.5
  spec is_facing = to_stone.normalize_or_zero().dot(@gaze()) >= 35.0.to_radians().cos()
  claim result == (is_near and is_facing and chapel.is_in_sight(@eye(), stone.center))

  line = stone.center - @eye()
  line.length() <= witness_range
    and line.normalize_or_zero().dot(@gaze()) >= witness_cone
    and chapel.is_in_sight(@eye(), stone.center)
}

// Whether she's watching the stone, nothing hides any corner of it, and nothing looms beside it.
pub fn Visitor.has_good_view(self, stone: Stone) -> Bool {
  @is_watching(stone)
    and stone.plane().place(stone.outline()).all(corner => chapel.is_in_sight(@eye(), corner))
    and not [-0.6, -0.3, 0.3, 0.6].any(left => @is_crowded(stone, left))
}

// Whether, with her head turned, she'd face something that stands nearer than the stone.
fn Visitor.is_crowded(self, stone: Stone, left: F64) -> Bool {
  hit = chapel.first_hit(@eye(), Visitor { ..self, yaw: @yaw + left }.gaze()) else return false
  is_ground = hit.part is :floor | :steps
  not is_ground and hit.part != stone.part and hit.distance < (stone.center - @eye()).length()
}
