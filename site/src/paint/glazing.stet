// Draws the windows, and the sky that shows through the gaps.
import browser
import ../rules/calendar { Time }
import ../rules/light
import ../rules/windows { Opening }
import ./brush { Brush }
import ./colors { Sky, css, hex }

pub fn draw(brush: Brush, opening: Opening, time: Time, sky: Sky) {
  plane = opening.plane
  if brush.camera.outline(plane.place(opening.outline)).is_empty() { return }
  sunshine = light.beam_through(plane, time).map(beam => beam.slant().sqrt()) else 0.0
  brightness = 0.25 + sky.daylight * (0.6 + 0.5 * sunshine)
  outdoors = landscape(brush, sky)
  for pane in opening.panes {
    if not brush.trace_one(plane.place(pane.shape)) { continue }
    if pane.tint == :air {
      brush.pen.fill_style = outdoors
      brush.pen.fill()
    } else {
      brush.fill(css(colors.of_tint(pane.tint) * brightness))
    }

    brush.stroke("#15121a", 0.026, plane.origin)
  }
}

// Sky above the horizon, and fields below it.
fn landscape(brush: Brush, sky: Sky) -> CanvasGradient {
  camera = brush.camera
  horizon = camera.size.y / 2.0 + camera.focal_length * camera.ahead.z / camera.up.z
  fade = brush.pen.create_linear_gradient(
    0,
    horizon - camera.focal_length,
    0,
    horizon + camera.focal_length,
  )
  fields = hex(0x7d9150).times(sky.horizon)
  fade.add_color_stop(0.15, css(sky.overhead))
  fade.add_color_stop(0.498, css(sky.horizon))
  fade.add_color_stop(0.502, css(fields.mix(sky.horizon, 0.4)))
  fade.add_color_stop(0.6, css(fields))
  fade
}
