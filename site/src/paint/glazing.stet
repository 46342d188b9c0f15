// Draws the windows, and the gaps that have no glass.
import browser
import ../rules/calendar { Time }
import ../rules/light
import ../rules/windows { Opening }
import ./brush { Brush }
import ./colors { Sky, css }
import ./outdoors

pub fn draw(brush: Brush, opening: Opening, time: Time, sky: Sky) {
  if not brush.trace_one(opening.plane.place(opening.hole())) { return }
  if opening.figure is none {
    brush.pen.save()
    brush.pen.clip()
    outdoors.draw(brush, time, sky)
    brush.pen.restore()
  } else {
    draw_glass(brush, opening, time, sky)
  }
}

fn draw_glass(brush: Brush, opening: Opening, time: Time, sky: Sky) {
  sunshine = light.beam_through(opening.plane, time).map(beam => beam.slant().sqrt()) else 0.0
  brightness = 0.3 + sky.daylight * (0.6 + 0.35 * sunshine)
  for i, pane in opening.panes {
    if not brush.trace_one(opening.plane.place(pane.shape)) { continue }

    // Blown glass is never the same thickness twice.
    glass = colors.of_tint(pane.tint) * brightness * (1.0 + 0.16 * (F64(i) * 2.4).sin())
    brush.fill(css(if pane.tint == :air { sky.horizon.mix(sky.overhead, 0.4) } else { glass }))
    brush.stroke("#15121a", 0.022, opening.plane.origin)
  }
}
