// Draws the marked stones, and the gilded niches behind those that have opened.
import browser
import ../rules/chapel
import ../rules/space { Plane, Point, spot }
import ../rules/stones { Stone }
import ./brush { Brush }
import ./colors { Color, css, hex }
import ./lighting { Lighting }
import ./marks

// `openness` and `progress` run from 0 to 1.
pub data Niche { stone: Stone, openness: F64 }
pub data Vigil { stone: Stone, progress: F64 }

pub fn draw(brush: Brush, stone: Stone, niches: [Niche], lighting: Lighting) {
  plane = stone.plane()
  shade = lighting.shade_at(stone.center, stone.facing)
  niche = niches.first_where(niche => niche.stone == stone) else {
    draw_slab(brush, stone, plane, shade)
    return
  }

  if not brush.trace_one(plane.place(stone.outline())) { return }
  brush.fill("#3a220c")
  brush.pen.save()
  brush.pen.clip()
  draw_gilding(brush, stone, Plane { ..plane, origin: stone.center - stone.facing * 0.07 })

  // The slab sinks a little, and slides away under its neighbor.
  slide = (plane.across * stone.extent().x * 1.85 - stone.facing * 0.03) * niche.openness
  draw_slab(brush, stone, Plane { ..plane, origin: stone.center + slide }, shade)
  brush.pen.restore()
}

fn draw_slab(brush: Brush, stone: Stone, plane: Plane, shade: Color) {
  if not brush.trace_one(plane.place(stone.outline())) { return }
  brush.fill(css(hex(0xd6c8ac).times(shade)))
  brush.stroke("#0d0b10c0", 0.02, stone.center)
  if brush.trace_one(plane.place(stone.outline().map(corner => corner * 0.87))) {
    brush.stroke("#0d0b1060", 0.01, stone.center)
  }

  // The mark is inlaid in brass, which gleams enough to be found in the shade.
  size = 0.6 * min(stone.extent().x, stone.extent().y)
  for line in marks.strokes(stone.mark) {
    brush.trace_line(plane.place(line.map(at => at * size)))
    brush.stroke(css(hex(0xffc866).times(shade + 0.3)), 0.022, stone.center)
  }
}

// A gold plate, with dashes that read as writing.
fn draw_gilding(brush: Brush, stone: Stone, plane: Plane) {
  for ring in 0..8 {
    plate = stone.outline().map(corner => corner * (1.0 - 0.04 * F64(ring)))
    color = hex(0x7a4a14).mix(hex(0xc8963c), F64(ring) / 7.0)
    if brush.trace_one(plane.place(plate)) { brush.fill(css(color)) }
  }

  for row in -2..=2 {
    (y, gap) = (0.27 * F64(row), 0.35 * (2.3 * F64(row) + 1.0).sin())
    for (from, to) in [(-0.62, gap - 0.07), (gap + 0.07, 0.6)] {
      brush.trace_line(
        plane.place([spot(from, y), spot(to, y)].map(at => at.times(stone.extent())))
      )
      brush.stroke("#5a3610", 0.018, stone.center)
    }
  }
}

// A thread of light creeps round the stone's edge as she watches.
pub fn draw_vigil(brush: Brush, vigil: Vigil) {
  corners = vigil.stone.plane().place(vigil.stone.outline())
  for side, from in corners {
    share = min(vigil.progress * 4.0 - F64(side), 1.0)
    if share <= 0.0 { return }
    to = from.mix(corners[(side + 1) % 4], share)
    for stretch in stretches_in_sight(brush.camera.eye, from, to) {
      brush.trace_line(stretch)
      brush.stroke("#ffc85040", 0.07, vigil.stone.center)
      brush.stroke("#fff0c0", 0.02, vigil.stone.center)
    }
  }
}

// The thread is drawn over everything else, so it has to leave out what stone hides.
fn stretches_in_sight(eye: Point, from: Point, to: Point) -> List<List<Point>> {
  var stretches: List<List<Point>> = [[]]
  for i in 0..=16 {
    at = from.mix(to, F64(i) / 16.0)
    if chapel.is_in_sight(eye, at) {
      stretches[stretches.size - 1].push(at)
    } else {
      stretches.push([])
    }
  }

  stretches.filter(stretch => stretch.size > 1)
}
