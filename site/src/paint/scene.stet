// Paints the whole chapel, from the back to the front.
import browser
import ../rules/calendar { Time }
import ../rules/chapel { Block }
import ../rules/glass { Figure }
import ../rules/space { Point }
import ../rules/windows
import ./brush { Brush }
import ./camera { Camera }
import ./chalk
import ./colors { Sky, css, hex }
import ./dust { Mote }
import ./glazing
import ./greenery
import ./lighting { Lighting }
import ./masonry { Facing, Masonry, Tile }
import ./sunlight { Layers }
import ./tablets { Niche, Vigil }

// Everything that the picture depends on.
pub data Scene {
  camera: Camera,
  time: Time,
  niches: List<Niche>,
  vigil: Vigil?,
  chalk: List<Point>,
}

pub type Painter {
  pen: CanvasRenderingContext2D,
  layers: Layers,
  masonry: Masonry,
  lighting: Lighting,
}

pub fn Painter.new(pen: CanvasRenderingContext2D, time: Time) -> Painter {
  Painter { pen, layers: Layers(), masonry: Masonry(), lighting: Lighting(time) }
}

pub fn Painter.paint(edit self, scene: Scene) {
  if @lighting.time != scene.time { @lighting = Lighting(scene.time) }
  @layers.fit(@pen.canvas)
  brush = Brush { pen: @pen, camera: scene.camera }
  @paint_stone(brush, scene.niches)
  @paint_pools(Brush { ..brush, pen: @layers.pools })
  @layers.shine_on(brush, @lighting)
  chalk.draw(brush, scene.chalk)
  if scene.vigil is some(vigil) { tablets.draw_vigil(brush, vigil) }
}

// Every canvas that goes into the picture.
pub fn Painter.canvases(self) -> List<HTMLCanvasElement> { [@pen.canvas] + @layers.canvases() }

pub fn Painter.motes(self, camera: Camera) -> List<Mote> {
  @lighting.shafts.filter_map(shaft => dust.mote_in(shaft, camera))
}

// The chapel as it would look if all of it were in the shade.
fn Painter.paint_stone(self, brush: Brush, niches: [Niche]) {
  brush.wipe()
  for facing in @masonry.shell { @draw_facing(brush, facing, niches) }
  for opening in windows.openings { glazing.draw(brush, opening, @lighting.time, @lighting.sky) }
  greenery.draw_litter(brush, @lighting)
  for figure in Figure.all { greenery.draw_ivy(brush, figure, @lighting) }
  for block in back_to_front(brush.camera.eye) {
    for facing in @masonry.blocks[block] { @draw_facing(brush, facing, niches) }
  }
}

// The sunlight alone. Each block first hides the light that's behind it.
fn Painter.paint_pools(self, brush: Brush) {
  brush.wipe()
  sunlight.draw_pools(brush, @lighting, none)

  // Light that reaches another opening goes out through it.
  for opening in windows.openings {
    if brush.trace_one(opening.plane.place(opening.hole())) { brush.erase() }
  }

  for block in back_to_front(brush.camera.eye) {
    sunlight.mask(brush, chapel.blocks[block])
    sunlight.draw_pools(brush, @lighting, block)
  }
}

fn Painter.draw_facing(self, brush: Brush, facing: Facing, niches: [Niche]) {
  plane = facing.face.plane
  if not brush.camera.sees_front_of(plane) or not brush.trace_one(facing.face.corners) { return }

  brush.fill(css(facing.mortar.times(@lighting.shade_at(plane.origin, plane.normal))))
  for tile in facing.tiles {
    if not brush.trace_one(tile.corners) { continue }
    brush.fill(css(tile.color.times(@lighting.shade_at(tile.center, plane.normal))))
    draw_wear(brush, tile, @lighting.sky)
  }

  for stone in facing.marked { tablets.draw(brush, stone, niches, @lighting) }
}

// Wear fades in as she comes near, which saves drawing it on most blocks.
fn draw_wear(brush: Brush, tile: Tile, sky: Sky) {
  clarity = min((8.0 - (tile.center - brush.camera.eye).length()) / 3.0, 1.0)
  if clarity <= 0.0 { return }
  lichen = hex(0xc8d0a0).times(sky.ambient) * 2.6
  if brush.trace(tile.wear.stains) { brush.fill(css(hex(0x0c1008), opacity: 0.07 * clarity)) }
  if brush.trace(tile.wear.lichen) { brush.fill(css(lichen, opacity: 0.07 * clarity)) }
  if tile.wear.crack.is_empty() { return }
  brush.trace_line(tile.wear.crack)
  brush.stroke(css(hex(0x0d0b10), opacity: 0.45 * clarity), 0.008, tile.center)
}

// Positions in `chapel.blocks`, ordered so that no block hides one that comes after it.
fn back_to_front(eye: Point) -> List<Int> {
  ranks = chapel.blocks.map(block => nearness(block, eye))
  List.filled_by(ranks.size, i => i).sorted_by(i => ranks[i])
}

// The steps are under everything else and the arches over it, so neither can hide the rest. Blocks
// that are stacked tie on distance, and then the one that's level with the eye comes last.
// Within an arch, a stone can only hide those that are more joints away from the eye than it is.
fn nearness(block: Block, eye: Point) -> (Int, Int, Int, Int) {
  solid = block.solid
  above_or_below = max(solid.low.z - eye.z, eye.z - solid.high.z)
  match block.part {
    :steps => (0, 0, -millimeters(above_or_below), 0)
    :arch => {
      offset = solid.center - eye
      joints = chapel.joints_between(solid.center, eye)
      (1, -millimeters(offset.x.abs()), -joints, -millimeters(offset.length()))
    }
    else => (2, -millimeters((solid.center - eye).xy().length()), -millimeters(above_or_below), 0)
  }
}

fn millimeters(meters: F64) -> Int { (meters * 1000.0).round().to_int_clamped(-99_000, 99_000) }
