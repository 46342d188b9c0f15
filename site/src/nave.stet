// The view into the chapel.
import browser
import extra/gestures
import ./attention
import ./hours
import ./nudges
import ./paint/brush { Brush }
import ./paint/camera { Camera }
import ./paint/dust { Mote }
import ./paint/scene { Painter, Scene }
import ./paint/tablets { Niche, Vigil }
import ./pilgrimage
import ./rules/chapel { Hit }
import ./rules/space { Spot, spot }
import ./rules/stones { Stone }
import ./walking

// A very dense screen is drawn at less than its full resolution, to keep walking smooth.
const most_pixels = 2_200_000.0

// What the picture shows, and the motes that belong to it.
var painted: Scene? = none
var motes = List<Mote>()

pub view Nave() {
  var pointers = gestures.Pointers.new()
  var pointed_at: Stone? = none

  // Once she moves, the pointer is over something else.
  task forget_stone {
    restart on walking.visitor

    @pointed_at = none
  }

  // A drag that's let go on another page is never reported.
  task end_drag {
    restart on attention.is_on_chapel

    @pointers = gestures.Pointers.new()
  }

  <canvas
    class="chapel"
    class.on-stone={@pointed_at is not none}
    role="img"
    tabindex="0"
    aria-label="Inside the chapel"
    on.mount={await keep_painted(element)}
    on.pointerdown={if event.button == 0 { @pointers.press(event) }}
    on.pointermove={
      if @pointers.move(event) is some(motion) { drag(motion, event) }
      @pointed_at = stone_under(event)
    }
    on.pointerleave={@pointed_at = none}
    on.pointerup={if @pointers.lift(event) { walk_toward(event) }}
    on.pointercancel={@pointers.cancel(event)}
  ></canvas>
  <canvas class="dust" aria-hidden="true" on.mount={await stir_dust(element)}></canvas>
  if @pointed_at is some(stone) { <p class="pointed-at">"Walk to {stone.title()}"</p> }
}

fn camera_for(event: PointerEvent) -> Camera {
  Camera(walking.visitor, spot(event.width, event.height))
}

// The chapel follows the pointer, as if it were being pulled along.
fn drag(motion: gestures.Motion, event: PointerEvent) {
  pixels_a_radian = camera_for(event).focal_length
  walking.look(motion.dx / pixels_a_radian, motion.dy / pixels_a_radian)
}

fn hit_under(event: PointerEvent) -> Hit? {
  lens = camera_for(event)
  chapel.first_hit(lens.eye, lens.ray_through(spot(event.x, event.y)))
}

fn stone_under(event: PointerEvent) -> Stone? { stones.struck_by(try hit_under(event)) }

fn walk_toward(event: PointerEvent) {
  hit = hit_under(event) else return
  if stones.struck_by(hit) is some(stone) {
    walking.go_to_stone(stone)
  } else {
    walking.go_to(hit.at.xy())
  }
}

// Paints again whenever anything in the scene has changed.
fn keep_painted(canvas: HTMLCanvasElement) {
  pen = canvas.get_context("2d") else return
  var painter = Painter(pen, hours.time)

  // After the browser resets its graphics, it gives each canvas back empty, in its own time.
  for layer in painter.canvases() { layer.on_contextrestored(_ => @painted = none) }
  loop {
    _ = await Window.next_frame()
    latest = current_scene(size_of(canvas))
    if @painted == latest { continue }
    fit(canvas)
    painter.paint(latest)
    @motes = painter.motes(latest.camera)
    @painted = latest
  }
}

fn stir_dust(canvas: HTMLCanvasElement) {
  if Window.matches_media("(prefers-reduced-motion: reduce)") { return }
  pen = canvas.get_context("2d") else return
  loop {
    now = await Window.next_frame()
    fit(canvas)
    dust.draw(Brush { pen, camera: Camera(walking.visitor, size_of(canvas)) }, @motes, now / 1000.0)
  }
}

fn current_scene(size: Spot) -> Scene {
  answered = pilgrimage.chain.answered()
  Scene {
    camera: Camera(walking.visitor, size),
    time: hours.time,
    chalk: nudges.chalk,
    niches: answered.map(riddle => {
      openness = if answered.last() == riddle { pilgrimage.slid } else { 1.0 }
      Niche { stone: riddle.stone, openness }
    }),
    vigil: pilgrimage.chain.current()
      .map(riddle => Vigil { stone: riddle.stone, progress: pilgrimage.vigil }),
  }
}

fn size_of(canvas: HTMLCanvasElement) -> Spot {
  spot(F64(max(canvas.client_width, 1)), F64(max(canvas.client_height, 1)))
}

// Gives a canvas as many pixels as it covers on the screen.
fn fit(canvas: HTMLCanvasElement) {
  size = size_of(canvas)
  density = min(window.device_pixel_ratio, (most_pixels / (size.x * size.y)).sqrt())
  pixels = size.map(side => (side * density).ceil())
  if F64(canvas.width) != pixels.x { canvas.width = pixels.x }
  if F64(canvas.height) != pixels.y { canvas.height = pixels.y }
}
