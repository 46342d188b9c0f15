// Finds the way round the pillars, for a visitor who has been told where to go.
import ./space { Point, Spot, spot }
import ./stones { Stone }
import ./visitor { Visitor, can_stand }

const meters_a_second = 4.2

// Routes are searched for on a grid of spots that are this far apart.
const spacing = 0.5

// The keys can take her into a gap that's too narrow to have any of those spots in it.
const longest_first_leg = 3.0 * spacing

const footholds: List<Spot> =
  List.filled_by(37 * 21, i => { spot(F64(i % 37), F64(i / 37 - 10)) * spacing }).filter(can_stand)

// A walk that has got as far as `at`. She keeps her eyes on `focus`, if there is one.
pub type Walk { at: Spot, waypoints: List<Spot>, focus: Point? }

pub fn to_spot(from: Spot, goal: Spot) -> Walk {
  Walk { at: from, waypoints: path(from, goal, _ => true), focus: none }
}

pub fn to_stone(from: Spot, stone: Stone) -> Walk {
  waypoints = path(from, viewpoint(stone), at => visitor.facing(stone, at).has_good_view(stone))
  Walk { at: from, waypoints, focus: stone.center }
}

// She stands far enough back to see the light coming. A figure on the ground is the right way up
// from its window's side, and most of the light comes from the south and west.
fn viewpoint(stone: Stone) -> Spot {
  offset = if stone.facing.z > 0.0 { spot(-2.2, -0.8) } else { stone.facing.xy() * 2.9 }
  stone.center.xy() + offset
}

// Moves the visitor on, and returns false once she has arrived and is still.
pub fn Walk.advance(edit self, edit visitor: Visitor, seconds: F64) -> Bool {
  var stride = meters_a_second * seconds
  while @waypoints.first() is some(next) {
    gap = (next - @at).length()
    if gap > stride {
      @at = @at.mix(next, stride / gap)
      break
    }

    @at = @waypoints.remove(0)
    stride -= gap
  }

  // A line can shave a corner between two of the spots that `is_clear` tried. Then she waits for
  // the few centimeters that the walk takes to pass it.
  visitor.move_to(@at)

  focus = @focus else return not @waypoints.is_empty()
  visitor.turn_toward(focus, 1.0 - (-5.0 * seconds).exp())
  is_facing = (focus - visitor.eye()).normalize_or_zero().dot(visitor.gaze()) > 0.99995
  not (is_facing and @waypoints.is_empty())
}

// The corners of a path to the nearest foothold to the goal that can be reached, and will do.
fn path(from: Spot, goal: Spot, will_do: fn(Spot) -> Bool) -> List<Spot> {
  reached = flood(from)
  nearest_first =
    List.filled_by(reached.size, i => i).sorted_by(i => (reached[i].at - goal).length())
  var index = nearest_first.first_where(i => will_do(reached[i].at)) else 0
  var steps = List<Spot>()
  while index != 0 {
    steps.push(reached[index].at)
    index = reached[index].previous
  }

  straightened(from, steps.reversed())
}

data Reached { at: Spot, previous: Int }

// A breadth-first search, in which each spot has the position of the one that it was reached from.
fn flood(from: Spot) -> List<Reached> {
  var reached: List<Reached> = [Reached { at: from, previous: 0 }]
  var is_reached = List.filled(footholds.size, false), next = 0
  while next < reached.size {
    here = reached[next].at
    longest = if next == 0 { longest_first_leg } else { 1.5 * spacing }
    for i, at in footholds {
      if is_reached[i] or (at - here).length() > longest or not is_clear(here, at) { continue }
      is_reached[i] = true
      reached.push(Reached { at, previous: next })
    }

    next += 1
  }

  reached
}

// Leaves out each step that a straight line can skip.
fn straightened(from: Spot, steps: [Spot]) -> List<Spot> {
  var corners = List<Spot>()
  for i, step in steps {
    if i + 1 == steps.size or not is_clear(corners.last() else from, steps[i + 1]) {
      corners.push(step)
    }
  }

  corners
}

fn is_clear(from: Spot, to: Spot) -> Bool {
  count = ((to - from).length() / 0.1).ceil().to_int_clamped(1, 1000)
  for i in 1..=count {
    if not can_stand(from.mix(to, F64(i) / F64(count))) { return false }
  }

  true
}
