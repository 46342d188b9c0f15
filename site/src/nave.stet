// The view into the chapel.
import browser
import ./hours
import ./paint/camera { Camera }
import ./paint/scene { Painter, Scene }
import ./rules/space { Spot, spot }
import ./visit

// A very dense screen is drawn at less than its full resolution, to keep walking smooth.
const most_pixels = 2_600_000.0

pub view Nave() {
  <canvas
    class="chapel"
    role="img"
    aria-label="Inside the chapel"
    on.mount={await keep_painted(element)}
  ></canvas>
}

// Paints again whenever anything in the scene has changed.
fn keep_painted(canvas: HTMLCanvasElement) {
  pen = canvas.get_context("2d") else return
  var painter = Painter(pen, hours.time)
  var painted: Scene? = none
  loop {
    _ = await Window.next_frame()
    size = spot(F64(max(canvas.client_width, 1)), F64(max(canvas.client_height, 1)))
    latest = Scene { camera: Camera(visit.walker, size), time: hours.time }
    if painted == latest { continue }
    if painted?.camera.size != size { fit(canvas, size) }
    painter.paint(latest)
    painted = latest
  }
}

fn fit(canvas: HTMLCanvasElement, size: Spot) {
  density = min(window.device_pixel_ratio, (most_pixels / (size.x * size.y)).sqrt())
  canvas.width = (size.x * density).ceil()
  canvas.height = (size.y * density).ceil()
}
