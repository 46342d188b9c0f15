// Draws the ivy, from the same leaves that cast its shadows.
import ../rules/calendar { Day }
import ../rules/glass { Figure }
import ../rules/ivy
import ../rules/windows
import ./brush { Brush }
import ./colors { Color, css, hex }
import ./lighting { Lighting }

const greens = [hex(0x4f9440), hex(0x387a3c), hex(0x76ac48), hex(0x2e6636), hex(0x5da050)]
const reds = [hex(0xd0552c), hex(0xa83226), hex(0xe09a38), hex(0x8c2c28), hex(0xc8702c)]

pub fn draw_ivy(brush: Brush, figure: Figure, lighting: Lighting) {
  (wall, vine) = (windows.plane_of(figure), ivy.vine_on(figure))
  shade = lighting.shade_at(wall.origin, wall.normal) * 1.45
  for stem in vine.stems {
    brush.trace_line(wall.place(stem))
    brush.stroke(css(hex(0x3f2e1e).times(shade)), 0.022, wall.origin)
  }

  for i, leaf in vine.leaves_on(lighting.time.day) {
    if brush.trace_one(wall.place(leaf)) {
      brush.fill(css(leaf_color(i, lighting.time.day).times(shade)))
    }
  }
}

// Leaves turn red in the weeks round the first fall.
fn leaf_color(index: Size, day: Day) -> Color {
  turned = (F64(day - ivy.first_fall + 14 - index % 13) / 14.0).clamp(0.0, 1.0)
  greens[index % greens.size].mix(reds[index % reds.size], turned)
}
