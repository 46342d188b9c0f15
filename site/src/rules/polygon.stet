// Flat shapes. Wherever a polygon is said to be convex, its corners must also run counterclockwise.
import math { tau }
import ./space { Spot, heading, spot }

pub type Polygon = List<Spot>

// Anything smaller than a square millimeter is a crumb that rounding left behind.
const least_area = 1e-6

pub fn rectangle(left: F64, bottom: F64, right: F64, top: F64) -> Polygon {
  [spot(left, bottom), spot(right, bottom), spot(right, top), spot(left, top)]
}

pub fn regular(center: Spot, radius: F64, sides: Size) -> Polygon {
  List.filled_by(sides, i => center + heading(tau * (F64(i) + 0.5) / F64(sides)) * radius)
}

// The area is negative if the corners run clockwise.
pub fn area(shape: [Spot]) -> F64 {
  var twice = 0.0
  for i, corner in shape { twice += corner.cross(shape[(i + 1) % shape.size]) }
  twice / 2.0
}

pub fn has_area(shape: [Spot]) -> Bool { area(shape).abs() > least_area }

// The mean of the corners, which is inside a convex polygon.
pub fn middle(shape: [Spot]) -> Spot {
  spot(shape.sum(corner => corner.x), shape.sum(corner => corner.y)) / F64(shape.size)
}

pub fn contains(shape: [Spot], at: Spot) -> Bool {
  var is_inside = false
  for i, from in shape {
    to = shape[(i + 1) % shape.size]
    if (from.y > at.y) == (to.y > at.y) { continue }
    edge_x = from.x + (at.y - from.y) / (to.y - from.y) * (to.x - from.x)
    if at.x < edge_x { is_inside = not is_inside }
  }

  is_inside
}

// The part of a shape that lies to the left of the line through `from` and `to`.
pub fn left_of(shape: [Spot], from: Spot, to: Spot) -> Polygon {
  line = to - from
  var kept = List<Spot>()
  for i, corner in shape {
    next = shape[(i + 1) % shape.size]
    (side, next_side) = (line.cross(corner - from), line.cross(next - from))
    if side >= 0.0 { kept.push(corner) }
    if side * next_side < 0.0 { kept.push(corner.mix(next, side / (side - next_side))) }
  }

  kept
}

// Cutting can leave two corners almost on top of each other. The edge between them could point
// anywhere, so it's left out.
fn edges(shape: [Spot]) -> List<(Spot, Spot)> {
  List
    .filled_by(shape.size, i => (shape[i], shape[(i + 1) % shape.size]))
    .filter(((from, to)) => (to - from).length_squared() > 1e-14)
}

// The part of a shape that's inside a convex polygon.
pub fn overlap(shape: [Spot], convex: [Spot]) -> Polygon? {
  var rest: Polygon = shape
  for (from, to) in edges(convex) {
    rest = left_of(rest, from, to)
    if rest.is_empty() { return none }
  }

  if has_area(rest) { rest } else { none }
}

// What's left of one convex polygon when another is cut out of it, in convex pieces.
pub fn without(shape: [Spot], hole: [Spot]) -> List<Polygon> {
  var rest: Polygon = shape
  if overlap(shape, hole) is none { return [rest] }
  var pieces = List<Polygon>()
  for (from, to) in edges(hole) {
    outside = left_of(rest, to, from)
    if has_area(outside) { pieces.push(outside) }
    rest = left_of(rest, from, to)
  }

  pieces
}
