// Draws the marked stones.
import ../rules/stones { Stone }
import ./brush { Brush }
import ./colors { css, hex }
import ./lighting { Lighting }
import ./marks

pub fn draw(brush: Brush, stone: Stone, lighting: Lighting) {
  plane = stone.plane()
  shade = lighting.shade_at(stone.center, stone.facing)
  if not brush.trace_one(plane.place(stone.outline())) { return }
  brush.fill(css(hex(0xe6dcc6).times(shade)))
  brush.stroke("#0d0b10c0", 0.02, stone.center)
  if brush.trace_one(plane.place(stone.outline().map(corner => corner * 0.87))) {
    brush.stroke("#0d0b1060", 0.01, stone.center)
  }

  // The mark is inlaid in brass, which gleams enough to be found in the shade.
  size = 0.6 * min(stone.extent().x, stone.extent().y)
  for line in marks.strokes(stone.mark) {
    brush.trace_line(plane.place(line.map(at => at * size)))
    brush.stroke(css(hex(0xffc866).times(shade + 0.2)), 0.02, stone.center)
  }
}
