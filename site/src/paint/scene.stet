// Paints the whole chapel, from the back to the front.
import browser
import ../rules/calendar { Time }
import ../rules/chapel { Block }
import ../rules/space { Point }
import ../rules/windows
import ./brush { Brush }
import ./camera { Camera }
import ./colors { Sky, css }
import ./glazing
import ./masonry { Facing, Masonry }

// Everything that the picture depends on.
pub data Scene { camera: Camera, time: Time }

pub type Painter { pen: CanvasRenderingContext2D, masonry: Masonry }

pub fn Painter.new(pen: CanvasRenderingContext2D) -> Painter { Painter { pen, masonry: Masonry() } }

pub fn Painter.paint(edit self, scene: Scene) {
  brush = Brush { pen: @pen, camera: scene.camera }
  sky = colors.sky_at(scene.time)
  brush.clear()
  for facing in @masonry.shell { draw_facing(brush, facing, sky) }
  for opening in windows.openings { glazing.draw(brush, opening, scene.time, sky) }
  for block in back_to_front(scene.camera.eye) {
    for facing in @masonry.blocks[block] { draw_facing(brush, facing, sky) }
  }
}

fn draw_facing(brush: Brush, facing: Facing, sky: Sky) {
  if facing.face.plane.height_of(brush.camera.eye) <= 0.0 { return }
  if not brush.trace_one(facing.face.corners) { return }
  brush.fill(css(facing.mortar.times(sky.ambient)))
  for tile in facing.tiles {
    if brush.trace_one(tile.corners) { brush.fill(css(tile.color.times(sky.ambient))) }
  }
}

// Positions in `chapel.blocks`, ordered so that no block hides one that comes after it.
fn back_to_front(eye: Point) -> List<Int> {
  List.filled_by(chapel.blocks.size, i => i).sorted_by(i => nearness(chapel.blocks[i], eye))
}

// The steps are under everything else and the arches over it, so neither can hide the rest. Blocks
// that are stacked tie on distance, and then the one that's level with the eye comes last.
fn nearness(block: Block, eye: Point) -> (Int, Int, Int) {
  solid = block.solid
  above_or_below = max(solid.low.z - eye.z, eye.z - solid.high.z)
  match block.part {
    :steps => (0, 0, -millimeters(above_or_below))
    :arch => (1, -millimeters((solid.center - eye).length()), 0)
    else => (2, -millimeters((solid.center - eye).xy().length()), -millimeters(above_or_below))
  }
}

fn millimeters(meters: F64) -> Int { (meters * 1000.0).round().to_int_clamped(-99_000, 99_000) }
