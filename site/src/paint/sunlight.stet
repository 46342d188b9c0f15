// Draws the sunlight. It's gathered on canvases of its own, and then laid over the stone, so that
// the joints show through it and it can bleed into the shade.
import browser
import ../rules/chapel { Block }
import ../rules/space { Point }
import ./brush { Brush }
import ./colors { css }
import ./lighting { Lighting, Shaft }

// `haze` and `blur` are small, and stretching them over the picture is what softens them.
pub type Layers {
  pub readonly pools: CanvasRenderingContext2D,
  haze: CanvasRenderingContext2D,
  blur: CanvasRenderingContext2D,
}

pub fn Layers.new() -> Layers {
  Layers { pools: spare_pen(), haze: spare_pen(), blur: spare_pen() }
}

fn spare_pen() -> CanvasRenderingContext2D {
  document.create_element("canvas").get_context("2d") else panic("the page has a canvas already")
}

pub fn Layers.canvases(self) -> List<HTMLCanvasElement> {
  [@pools.canvas, @haze.canvas, @blur.canvas]
}

pub fn Layers.fit(self, picture: HTMLCanvasElement) {
  for (pen, shrink) in [(@pools, 1), (@haze, 4), (@blur, 12)] {
    (width, height) = (picture.width.ceil_div(shrink), picture.height.ceil_div(shrink))
    if pen.canvas.width != width { pen.canvas.width = width }
    if pen.canvas.height != height { pen.canvas.height = height }
  }
}

// Draws the light that lies on one block, or on the shell.
pub fn draw_pools(brush: Brush, lighting: Lighting, block: Int?) {
  for pool in lighting.pools {
    if pool.block != block or not brush.camera.sees_front_of(pool.plane) { continue }
    sunlight = lighting.sky.sunlight * pool.plane.normal.dot(lighting.sun).pow(0.25)
    for patch in pool.patches {
      if not brush.trace(patch.shapes) { continue }
      if patch.tint == :lead {
        brush.erase()
      } else {
        brush.fill(css(colors.of_tint(patch.tint).times(sunlight)))
      }
    }
  }
}

// Rubs out whatever light has been drawn behind a block.
pub fn mask(brush: Brush, block: Block) {
  near_side = block.solid.faces.filter(face => brush.camera.sees_front_of(face.plane))
  if brush.trace(near_side.map(face => face.corners)) { brush.erase() }
}

pub fn Layers.shine_on(self, picture: Brush, lighting: Lighting) {
  (haze, blur) = (Brush { ..picture, pen: @haze }, Brush { ..picture, pen: @blur })
  haze.wipe()
  draw_shafts(haze, lighting)
  lay(haze, @pools, :screen, 0.3)
  blur.wipe()
  lay(blur, @haze, :source_over, 1.0)
  lay(haze, @blur, :source_over, 0.7)

  // The first coat keeps the colors from going pale on gray stone, the second brings out the
  // stone's joints, and the third makes it glow.
  lay(picture, @pools, :source_over, 0.45 * lighting.sky.sunlight.y)
  lay(picture, @pools, :color_dodge, 0.4)
  lay(picture, @pools, :screen, 0.7)
  lay(picture, @haze, :screen, 0.52)
}

const shaft_pieces = 4

type Airborne = block(Int) | shaft_piece(Shaft)

// A shaft is drawn in pieces, since one end may be in front of a pillar and the other behind it.
fn draw_shafts(brush: Brush, lighting: Lighting) {
  var items = List<(Point, Airborne)>()
  for i, block in chapel.blocks {
    if block.part != :steps { items.push((block.solid.center, :block(i))) }
  }

  for shaft in lighting.shafts {
    stride = (shaft.to - shaft.from) / F64(shaft_pieces)
    for i in 0..shaft_pieces {
      from = shaft.from + stride * F64(i)
      items.push(
        (from + stride / 2.0, :shaft_piece(Shaft { from, to: from + stride, color: shaft.color }))
      )
    }
  }

  items.sort_by(item => -(item.0 - brush.camera.eye).xy().length_squared())
  for (_, item) in items {
    match item {
      :block(i) => mask(brush, chapel.blocks[i])
      :shaft_piece(piece) => draw_ribbon(brush, piece, lighting.sun)
    }
  }
}

fn draw_ribbon(brush: Brush, shaft: Shaft, sun: Point) {
  sideways = (shaft.to - brush.camera.eye).cross(sun)
  edge = sideways.normalize_or_zero() * 0.11
  if not brush.trace_one([shaft.from - edge, shaft.from + edge, shaft.to + edge, shaft.to - edge]) {
    return
  }

  // A shaft that passes right by her eyes would wash out the whole picture.
  brush.fill(css(shaft.color, opacity: 0.15 * ((sideways.length() - 0.8) / 4.0).clamp(0.0, 1.0)))
}

fn lay(
  onto: Brush,
  layer: CanvasRenderingContext2D,
  blend: GlobalCompositeOperation,
  opacity: F64,
) {
  onto.pen.save()
  onto.pen.global_composite_operation = blend
  onto.pen.global_alpha = opacity
  if layer.canvas.width > onto.pen.canvas.width { onto.pen.image_smoothing_quality = :high }
  onto.pen.draw_image(layer.canvas, 0, 0, onto.camera.size.x, onto.camera.size.y)
  onto.pen.restore()
}
