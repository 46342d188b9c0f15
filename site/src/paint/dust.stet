// The motes that drift in the sunbeams. They have a canvas of their own, so that they can keep
// moving without the chapel being painted again.
import browser
import math { tau }
import ../rules/chapel
import ../rules/space { Spot, spot }
import ./brush { Brush }
import ./camera { Camera }
import ./colors { Color, css }
import ./lighting { Shaft }

// `scale` is how many pixels a meter takes at the mote's distance.
pub type Mote { pixel: Spot, scale: F64, color: Color, phase: F64 }

// Each shaft has one mote, which is there if the camera can see it.
pub fn mote_in(shaft: Shaft, camera: Camera) -> Mote? {
  phase = (shaft.from.x + shaft.from.y) * 127.1 + shaft.from.z * 311.7
  at = shaft.from.mix(shaft.to, 0.1 + 0.8 * phase.floor_mod(1.0))
  pixel = try camera.pixel(at)
  if not chapel.is_in_sight(camera.eye, at) { return none }
  Mote {
    pixel,
    scale: camera.pixels_a_meter(at),
    color: shaft.color + shaft.color.length() * 0.4,
    phase,
  }
}

pub fn draw(brush: Brush, motes: [Mote], seconds: F64) {
  brush.wipe()
  for mote in motes {
    drift = spot((seconds * 0.21 + mote.phase).sin(), (seconds * 0.13 + mote.phase * 1.7).cos())
    at = mote.pixel + drift * 0.2 * mote.scale
    glint = 0.35 + 0.35 * (seconds * 0.9 + mote.phase * 2.3).sin()
    brush.pen.begin_path()
    brush.pen.arc(at.x, at.y, 0.6 + 0.005 * mote.scale, 0, tau)
    brush.fill(css(mote.color, opacity: glint))
  }
}
