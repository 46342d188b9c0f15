// Draws the chalk that a nudge leaves: a dotted path, and maybe a ring round the stone.
import browser
import math { tau }
import ../rules/chapel
import ../rules/space { Point }
import ./brush { Brush }

pub fn draw(brush: Brush, dots: [Point]) {
  for dot in dots {
    pixel = brush.camera.pixel(dot) else continue
    if not chapel.is_in_sight(brush.camera.eye, dot) { continue }
    brush.pen.begin_path()
    brush.pen.arc(pixel.x, pixel.y, 0.8 + 0.012 * brush.camera.pixels_a_meter(dot), 0, tau)
    brush.fill("#f4f0e6d0")
  }
}
