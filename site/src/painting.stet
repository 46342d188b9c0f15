// Keeps the chapel's two canvases in step with the page: the picture, and the dust in front of it.
import browser
import ./hours
import ./nudges
import ./paint/brush { Brush }
import ./paint/camera { Camera }
import ./paint/dust { Mote }
import ./paint/scene { Painter, Scene }
import ./paint/tablets { Niche, Vigil }
import ./pilgrimage
import ./rules/space { Spot, spot }
import ./walking

// A very dense screen is drawn at less than its full resolution, to keep walking smooth.
const most_pixels = 2_200_000.0

// What the picture shows, and the motes that belong to it.
var painted: Scene? = none
var motes = List<Mote>()

// Paints again whenever anything in the scene has changed.
pub fn keep_painted(canvas: HTMLCanvasElement) {
  pen = canvas.get_context("2d") else return
  var painter = Painter(pen, hours.time)

  // After the browser resets its graphics, it gives each canvas back empty, in its own time.
  for layer in painter.canvases() { layer.on_contextrestored(_ => @painted = none) }
  loop {
    _ = await Window.next_frame()
    latest = current_scene(size_of(canvas))
    if @painted == latest { continue }
    fit(canvas)
    painter.paint(latest)
    @motes = painter.motes(latest.camera)
    @painted = latest
  }
}

pub fn stir_dust(canvas: HTMLCanvasElement) {
  if Window.matches_media("(prefers-reduced-motion: reduce)") { return }
  pen = canvas.get_context("2d") else return
  loop {
    now = await Window.next_frame()
    fit(canvas)
    dust.draw(Brush { pen, camera: Camera(walking.visitor, size_of(canvas)) }, @motes, now / 1000.0)
  }
}

fn current_scene(size: Spot) -> Scene {
  answered = pilgrimage.chain.answered()
  progress = if pilgrimage.stage is :watching { pilgrimage.share } else { 0.0 }
  slid = if pilgrimage.stage is :sliding { pilgrimage.share } else { 1.0 }
  Scene {
    camera: Camera(walking.visitor, size),
    time: hours.time,
    chalk: nudges.chalk,
    niches: answered.map(riddle => {
      openness = if answered.last() == riddle { slid } else { 1.0 }
      Niche { stone: riddle.stone, openness }
    }),
    vigil: pilgrimage.chain.current().map(riddle => Vigil { stone: riddle.stone, progress }),
  }
}

fn size_of(canvas: HTMLCanvasElement) -> Spot {
  spot(F64(max(canvas.client_width, 1)), F64(max(canvas.client_height, 1)))
}

// Gives a canvas as many pixels as it covers on the screen.
fn fit(canvas: HTMLCanvasElement) {
  size = size_of(canvas)
  density = min(window.device_pixel_ratio, (most_pixels / (size.x * size.y)).sqrt())
  pixels = size.map(side => (side * density).ceil())
  if F64(canvas.width) != pixels.x { canvas.width = pixels.x }
  if F64(canvas.height) != pixels.y { canvas.height = pixels.y }
}
