// Draws shapes that are in the chapel onto a canvas, as a camera sees them.
import browser
import ../rules/space { Point, Spot }
import ./camera { Camera }

pub data Brush { pen: CanvasRenderingContext2D, camera: Camera }

// Empties the canvas, and scales the pen so that the camera's picture fills it.
pub fn Brush.wipe(self) {
  size = @camera.size
  @pen.set_transform(F64(@pen.canvas.width) / size.x, 0, 0, F64(@pen.canvas.height) / size.y, 0, 0)
  @pen.line_join = :round
  @pen.line_cap = :round
  @pen.clear_rect(0, 0, size.x, size.y)
}

// Makes the shapes the pen's path, and returns false if none of them is in view.
pub fn Brush.trace(self, shapes: [List<Point>]) -> Bool {
  var is_in_view = false
  for shape in shapes {
    pixels = @camera.outline(shape)
    if pixels.is_empty() { continue }
    if not is_in_view { @pen.begin_path() }
    is_in_view = true
    @go_round(pixels)
  }

  is_in_view
}

// The same as `trace`, for one shape.
pub fn Brush.trace_one(self, shape: [Point]) -> Bool {
  pixels = @camera.outline(shape)
  if pixels.is_empty() { return false }
  @pen.begin_path()
  @go_round(pixels)
  true
}

fn Brush.go_round(self, pixels: [Spot]) {
  start = pixels[pixels.size - 1]
  @pen.move_to(start.x, start.y)
  for pixel in pixels { @pen.line_to(pixel.x, pixel.y) }
}

// Makes an open line the pen's path, leaving out any of it that's behind the eye.
pub fn Brush.trace_line(self, line: [Point]) {
  @pen.begin_path()
  var is_down = false
  for at in line {
    seen = @camera.pixel(at)
    if seen is some(pixel) {
      if is_down { @pen.line_to(pixel.x, pixel.y) } else { @pen.move_to(pixel.x, pixel.y) }
    }

    is_down = seen is not none
  }
}

pub fn Brush.fill(self, color: Str) {
  @pen.fill_style = color
  @pen.fill()
}

pub fn Brush.erase(self) {
  @pen.global_composite_operation = :destination_out
  @fill("black")
  @pen.global_composite_operation = :source_over
}

// The line is as wide as `meters` would look at the point `near`.
pub fn Brush.stroke(self, color: Str, meters: F64, near: Point) {
  @pen.stroke_style = color
  @pen.line_width = meters * @camera.pixels_a_meter(near)
  @pen.stroke()
}
