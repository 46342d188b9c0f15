// Perspective: from points in the chapel to pixels, and back.
import ../rules/space { Plane, Point, Spot, heading, point, spot }
import ../rules/visitor { Visitor }

// Whatever is nearer to the eye than this is cut away.
const near = 0.05

pub data Camera { eye: Point, right: Point, up: Point, ahead: Point, size: Spot, focal_length: F64 }

pub fn Camera.new(visitor: Visitor, size: Spot) -> Camera {
  level = heading(visitor.yaw)
  (right, ahead) = (point(level.y, -level.x, 0.0), visitor.gaze())

  // Going by the area shows about as much of the room on a tall screen as on a wide one.
  focal_length = 0.62 * (size.x * size.y).sqrt()
  Camera { eye: visitor.eye(), right, up: right.cross(ahead), ahead, size, focal_length }
}

// A point's distances to the right of the eye, above it and ahead of it.
fn Camera.relative(self, at: Point) -> Point {
  offset = at - @eye
  point(offset.dot(@right), offset.dot(@up), offset.dot(@ahead))
}

fn Camera.flatten(self, seen: Point) -> Spot {
  scale = @focal_length / seen.z
  spot(@size.x / 2.0 + seen.x * scale, @size.y / 2.0 - seen.y * scale)
}

pub fn Camera.pixel(self, at: Point) -> Spot? {
  seen = @relative(at)
  if seen.z < near { none } else { @flatten(seen) }
}

pub fn Camera.pixels_a_meter(self, at: Point) -> F64 {
  @focal_length / max((at - @eye).length(), 0.5)
}

pub fn Camera.sees_front_of(self, plane: Plane) -> Bool { plane.height_of(@eye) > 0.0 }

// A shape's outline on the screen, which is empty if none of it is in view.
pub fn Camera.outline(self, shape: [Point]) -> List<Spot> {
  var pixels = List<Spot>()
  var previous = @relative(shape.last() else return pixels)
  for corner in shape {
    seen = @relative(corner)
    if (seen.z < near) != (previous.z < near) {
      pixels.push(@flatten(previous.mix(seen, (near - previous.z) / (seen.z - previous.z))))
    }

    if seen.z >= near { pixels.push(@flatten(seen)) }
    previous = seen
  }

  if @is_off_screen(pixels) { pixels.clear() }
  pixels
}

fn Camera.is_off_screen(self, pixels: [Spot]) -> Bool {
  pixels.all(at => at.x < 0.0)
    or pixels.all(at => at.x > @size.x)
    or pixels.all(at => at.y < 0.0)
    or pixels.all(at => at.y > @size.y)
}

// The unit vector from the eye through a pixel.
pub fn Camera.ray_through(self, pixel: Spot) -> Point {
  offset = (pixel - @size / 2.0) / @focal_length
  (@ahead + @right * offset.x - @up * offset.y).normalize_or_zero()
}
