// All that the picture needs to know about the light at one time. It doesn't depend on where the
// visitor stands, so it's kept while she walks.
import random
import ../rules/calendar { Time }
import ../rules/chapel
import ../rules/ivy
import ../rules/light { Pool }
import ../rules/polygon
import ../rules/solid
import ../rules/space { Point, spot }
import ../rules/sun
import ../rules/windows { Opening }
import ./colors { Color, Sky }

// One thread of a sunbeam, which shows in the dusty air.
pub data Shaft { from: Point, to: Point, color: Color }

// Light that bounces off a sunlit place, and warms the stone round it.
data Glow { at: Point, color: Color }

pub type Lighting {
  pub readonly time: Time,
  pub readonly sky: Sky,
  pub readonly sun: Point,
  pub readonly pools: List<Pool>,
  pub readonly shafts: List<Shaft>,
  glows: List<Glow>,
}

pub fn Lighting.new(time: Time) -> Lighting {
  sky = colors.sky_at(time)
  sunbeams = windows.openings.map(opening => shafts_from(opening, time, sky))
  Lighting {
    time,
    sky,
    sun: sun.direction(time),
    pools: light.pools(time),
    glows: sunbeams.filter_map(shafts => glow_of(shafts)),
    shafts: sunbeams.flat_map(shafts => shafts),
  }
}

// The same spots are picked at every hour, so the shafts swing smoothly.
fn shafts_from(opening: Opening, time: Time, sky: Sky) -> List<Shaft> {
  beam = light.beam_through(opening.plane, time) else return []
  leaves = light.leaves_over(opening, time)
  var luck = random.new(7), shafts = List<Shaft>()
  for i in 0..9 * 13 {
    at = spot(F64(i % 9 - 4) + luck.float() - 0.5, F64(i / 9 - 6) + luck.float() - 0.5) * 0.4
    if not polygon.contains(opening.outline, at) or ivy.is_under(leaves, at) { continue }
    tint = opening.tint_at(at) else continue
    from = opening.plane.point_at(at)
    hit = chapel.first_hit(from, beam.travel) else continue
    color = colors.of_tint(tint).times(sky.sunlight) * beam.slant().sqrt()
    shafts.push(Shaft { from, to: hit.at, color })
  }

  shafts
}

fn glow_of(shafts: [Shaft]) -> Glow? {
  first = try shafts.first()
  back = (first.from - first.to).normalize_or_zero()
  Glow {
    at: solid.middle(shafts.map(shaft => shaft.to)) + back * 0.35,
    color: solid.middle(shafts.map(shaft => shaft.color)) * F64(shafts.size) * 0.034,
  }
}

// The light that reaches a surface which the sun isn't on.
pub fn Lighting.shade_at(self, at: Point, normal: Point) -> Color {
  var total = @sky.ambient * (1.0 + 0.2 * @sky.daylight * normal.dot(@sun))
  for glow in @glows {
    line = glow.at - at
    squared = line.length_squared()
    facing = 0.25 + max(line.dot(normal), 0.0) / (squared + 0.1).sqrt()
    total += glow.color * (facing / (squared + 2.5))
  }

  total
}
