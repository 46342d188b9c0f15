// Points and planes. Lengths are in meters, and x runs east, y north and z up.
import vectors { Vec2, Vec3 }

pub type Point = Vec3<F64>

// A point within a plane, such as a window or the floor.
pub type Spot = Vec2<F64>

pub fn point(x: F64, y: F64, z: F64) -> Point { Vec3 { x, y, z } }
pub fn spot(x: F64, y: F64) -> Spot { Vec2 { x, y } }
