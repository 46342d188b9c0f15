// Draws the ivy, from the same leaves that cast its shadows, and what lies under the broken roof.
import math { tau }
import random
import ../rules/calendar { Day, Season }
import ../rules/glass { Figure }
import ../rules/ivy
import ../rules/space { Plane, heading, point, zenith }
import ../rules/windows
import ./brush { Brush }
import ./colors { Color, css, hex }
import ./lighting { Lighting }
import ./wear

const greens = [hex(0x4f9440), hex(0x387a3c), hex(0x76ac48), hex(0x2e6636), hex(0x5da050)]
const reds = [hex(0xd0552c), hex(0xa83226), hex(0xe09a38), hex(0x8c2c28), hex(0xc8702c)]

pub fn draw_ivy(brush: Brush, figure: Figure, lighting: Lighting) {
  (wall, vine) = (windows.plane_of(figure), ivy.vine_on(figure))
  shade = lighting.shade_at(wall.origin, wall.normal) * 1.9
  for stem in vine.stems {
    brush.trace_line(wall.place(stem))
    brush.stroke(css(hex(0x3f2e1e).times(shade)), 0.022, wall.origin)
  }

  for i, leaf in vine.leaves_on(lighting.time.day) {
    if brush.trace_one(wall.place(leaf)) {
      brush.fill(css(leaf_color(i, lighting.time.day).times(shade)))
    }
  }
}

// Leaves turn red in the weeks round the first fall.
fn leaf_color(index: Size, day: Day) -> Color {
  turned = (F64(day - ivy.first_fall + 14 - index % 13) / 14.0).clamp(0.0, 1.0)
  greens[index % greens.size].mix(reds[index % reds.size], turned)
}

// The colors, the number and the size of the things that a season leaves under the broken roof.
table litter(season: Season) -> (List<Color>, Size, F64) {
  :winter => ([hex(0xfffff0), hex(0xfafcf0)], 260, 0.4)
  :spring => ([greens[0], greens[1], greens[2], hex(0xc080ff)], 420, 0.07)
  :summer => ([greens[0], greens[1], greens[2], greens[4], hex(0xfff0b0)], 520, 0.09)
  :autumn => (reds, 420, 0.1)
}

pub fn draw_litter(brush: Brush, lighting: Lighting) {
  (tints, count, largest) = litter(calendar.season_of(lighting.time.day))
  floor = Plane(point(12.2, -2.7, 0.0), zenith)
  shade = lighting.shade_at(floor.origin, zenith) * 1.5
  var luck = random.new(5)
  for i in 0..count {
    spread = luck.float().pow(0.7)
    center = heading(tau * luck.float()) * spread * 2.0
    shape = wear.blob(center, largest * (1.25 - spread), edit luck)
    if brush.trace_one(floor.place(shape)) { brush.fill(css(tints[i % tints.size].times(shade))) }
  }
}
