// Convex blocks of stone, and where a ray strikes them.
import ./polygon { Polygon }
import ./space { Plane, Point, Spot, point }

// A flat, convex piece of surface. `outline` is in the plane's coordinates, and `corners` is the
// same shape in space.
pub data Face { plane: Plane, outline: Polygon, corners: List<Point> }

// Makes a face that's turned toward `facing`, whichever way round its corners are given.
pub fn Face.new(corners: [Point], facing: Point) -> Face {
  normal = (corners[1] - corners[0]).cross(corners[2] - corners[1])
  plane = Plane(middle(corners), if normal.dot(facing) < 0.0 { -normal } else { normal })
  var outline = corners.map(corner => plane.spot_of(corner))
  if polygon.area(outline) < 0.0 { outline.reverse() }
  Face.on(plane, outline)
}

pub fn Face.on(plane: Plane, outline: [Spot]) -> Face {
  Face { plane, outline, corners: plane.place(outline) }
}

// How far a ray goes before it strikes the front of the face.
pub fn Face.struck_at(self, from: Point, direction: Point) -> F64? {
  if direction.dot(@plane.normal) >= 0.0 { return none }
  distance = @plane.reach(from, direction)
  at = @plane.spot_of(from + direction * distance)
  if distance > 0.0 and polygon.contains(@outline, at) { distance } else { none }
}

// The whole solid fits in the ball of `radius` round `center`, and in the box from `low` to `high`.
pub data Solid { faces: List<Face>, center: Point, radius: F64, low: Point, high: Point }

// The solid between two ends, whose corners are joined in order.
pub fn Solid.between(start: [Point], end: [Point]) -> Solid {
  corners = start + end
  center = middle(corners)
  var sides: List<List<Point>> = [start, end]
  for i in 0..start.size {
    next = (i + 1) % start.size
    sides.push([start[i], start[next], end[next], end[i]])
  }

  var low = center, high = center
  for corner in corners {
    low = low.min(corner)
    high = high.max(corner)
  }

  Solid {
    faces: sides.map(side => Face(side, middle(side) - center)),
    center,
    radius: corners.map(corner => (corner - center).length()).max() else 0.0,
    low,
    high,
  }
}

// Whether a line passes within `margin` of the solid's ball. `direction` is a unit vector.
pub fn Solid.is_near_line(self, through: Point, direction: Point, margin: F64) -> Bool {
  (@center - through).cross(direction).length() <= @radius + margin
}

// How far a spot on the ground plan is from the solid's box.
pub fn Solid.distance_on_plan(self, from: Spot) -> F64 {
  (from - from.max(@low.xy()).min(@high.xy())).length()
}

pub fn at_height(shape: [Spot], height: F64) -> List<Point> {
  shape.map(corner => point(corner.x, corner.y, height))
}

pub fn middle(corners: [Point]) -> Point {
  var total = point(0.0, 0.0, 0.0)
  for corner in corners { total += corner }
  total / F64(corners.size)
}
