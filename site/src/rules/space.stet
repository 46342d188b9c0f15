// Points and planes. Lengths are in meters, and x runs east, y north and z up.
import vectors { Vec2, Vec3 }

pub type Point = Vec3<F64>

// A point within a plane, such as a window or the floor.
pub type Spot = Vec2<F64>

pub fn point(x: F64, y: F64, z: F64) -> Point { Vec3 { x, y, z } }
pub fn spot(x: F64, y: F64) -> Spot { Vec2 { x, y } }

pub const east = point(1.0, 0.0, 0.0)
pub const north = point(0.0, 1.0, 0.0)
pub const zenith = point(0.0, 0.0, 1.0)

// The unit vector at an angle, counted in radians from the x axis toward the y axis.
pub fn heading(angle: F64) -> Spot { spot(angle.cos(), angle.sin()) }

// A plane with coordinates of its own. Seen from the front, `across` points right, `up` points up,
// and `normal` points at the viewer.
pub data Plane { origin: Point, across: Point, up: Point, normal: Point }

// `across` is always level, and on a level plane it points east.
pub fn Plane.new(origin: Point, facing: Point) -> Plane {
  normal = facing.normalize_or_zero()
  across = if normal.z.abs() > 0.999999 { east } else { zenith.cross(normal).normalize_or_zero() }
  Plane { origin, across, up: normal.cross(across), normal }
}

pub fn Plane.point_at(self, at: Spot) -> Point { @origin + @across * at.x + @up * at.y }

pub fn Plane.place(self, shape: [Spot]) -> List<Point> { shape.map(corner => @point_at(corner)) }

pub fn Plane.spot_of(self, at: Point) -> Spot {
  offset = at - @origin
  spot(offset.dot(@across), offset.dot(@up))
}

// How far a point is in front of the plane. It's negative for a point behind.
pub fn Plane.height_of(self, at: Point) -> F64 { (at - @origin).dot(@normal) }

// How many times `direction` has to be added to a point to bring it to the plane.
pub fn Plane.reach(self, from: Point, direction: Point) -> F64 {
  -@height_of(from) / direction.dot(@normal)
}

// Where the line through a point crosses the plane.
pub fn Plane.crossing(self, from: Point, direction: Point) -> Point {
  from + direction * @reach(from, direction)
}
