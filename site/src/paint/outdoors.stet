// Draws the sky and the hills, into whatever the pen has been clipped to. They're so far off that
// they keep their places round the eye as it moves.
import browser
import math { tau }
import random
import ../rules/calendar { Season, Time }
import ../rules/space { Point, heading, point }
import ./brush { Brush }
import ./colors { Color, Sky, css, hex }

table fields(season: Season) -> Color {
  :winter => hex(0xdce6f2)
  :spring => hex(0x74a04a)
  :summer => hex(0x7f9638)
  :autumn => hex(0xa87e3c)
}

pub fn draw(brush: Brush, time: Time, sky: Sky) {
  draw_sky(brush, sky)
  if sky.daylight < 0.2 { draw_stars(brush, 1.0 - sky.daylight / 0.2) }
  land = fields(calendar.season_of(time.day)).times(sky.horizon)
  for range in 0..3 {
    nearness = F64(range) / 2.0
    if brush.trace(hills(brush.camera.eye, nearness)) {
      brush.fill(css(sky.horizon.mix(sky.overhead, 0.4).mix(land, 0.35 + 0.65 * nearness)))
    }
  }
}

fn draw_sky(brush: Brush, sky: Sky) {
  camera = brush.camera
  horizon = camera.size.y / 2.0 + camera.focal_length * camera.ahead.z / camera.up.z
  fade = brush.pen.create_linear_gradient(0, horizon - 0.6 * camera.focal_length, 0, horizon)
  fade.add_color_stop(0, css(sky.overhead))
  fade.add_color_stop(1, css(sky.horizon))
  brush.pen.fill_style = fade
  brush.pen.fill_rect(0, 0, camera.size.x, camera.size.y)
}

fn draw_stars(brush: Brush, brightness: F64) {
  var luck = random.new(3)
  brush.pen.fill_style = css(hex(0xe8eeff), opacity: brightness)
  for i in 0..900 {
    toward = point(luck.float() - 0.5, luck.float() - 0.5, luck.float() / 2.0)
    pixel = brush.camera.pixel(brush.camera.eye + toward * 100.0) else continue
    size = if i % 5 == 0 { 2.0 } else { 1.2 }
    brush.pen.fill_rect(pixel.x, pixel.y, size, size)
  }
}

// A ring of hills, as slices that meet beneath the eye.
fn hills(eye: Point, nearness: F64) -> List<List<Point>> {
  ridge = List.filled_by(121, i => {
    bearing = tau * F64(i) / 120.0
    roll = (5.0 * bearing + 9.0 * nearness).sin() + 0.5 * (13.0 * bearing + 4.0 * nearness).sin()
    level = heading(bearing) * 100.0
    eye + point(level.x, level.y, 4.0 - 11.0 * nearness + 2.2 * roll)
  })

  List.filled_by(120, i => [ridge[i], ridge[i + 1], eye - point(0.0, 0.0, 100.0)])
}
