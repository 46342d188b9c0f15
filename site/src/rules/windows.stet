// Every opening that lets light into the chapel, and the glass that's in it.
import math { tau }
import random
import ./chapel { half_width }
import ./glass { Figure, Pane, Tint }
import ./polygon { Polygon }
import ./space { Plane, Point, Spot, east, heading, north, point, spot }

// `plane` faces into the room, and `outline` is convex. The first pane fills the hole, and each
// later one lies over those before it.
pub data Opening { plane: Plane, outline: Polygon, panes: List<Pane>, figure: Figure? = none }

// The shape that's cut out of the stone. In the roof, it's more ragged than `outline`.
pub fn Opening.hole(self) -> read Polygon { @panes[0].shape }

// The plane of a figure's window. Its origin is the figure's heart.
pub table plane_of(figure: Figure) -> Plane {
  :hare  => Plane(point(2.0, -half_width, 4.0), north)
  :fish  => Plane(point(6.0, -half_width, 4.0), north)
  :bird  => Plane(point(10.0, -half_width, 4.0), north)
  :key   => Plane(point(15.0, -half_width, 4.0), north)
  :moon  => Plane(point(10.0, half_width, 4.0), -north)
  :crown => Plane(point(chapel.length, 0.0, 4.8), -east)
  :star  => Plane(point(0.0, 0.0, 5.6), east)
}

pub const openings: List<Opening> = Figure.all.map(window) + [
  gap(Plane(point(0.0, 0.0, 0.0), east), pointed(0.75, 0.0, 1.8)),
  gap(Plane(point(2.0, half_width, 4.0), -north), lancet(0.0)),
  gap(Plane(point(15.0, half_width, 4.0), -north), lancet(0.0)),
  breach(),
]

// Rays take the shell to be whole, so one that has struck it may really have found a way out.
pub fn is_in_an_opening(at: Point) -> Bool {
  openings.any(opening => {
    opening.plane.height_of(at).abs() < 1e-6
      and polygon.contains(opening.hole(), opening.plane.spot_of(at))
  })
}

// The glass that light passes through at a spot, or none where stone or lead stops it.
pub fn Opening.tint_at(self, at: Spot) -> Tint? {
  pane = try @panes.last_where(pane => polygon.contains(pane.shape, at))
  if pane.tint == :lead { none } else { pane.tint }
}

// A pointed arch on straight sides, shrunk all round by `inset`.
fn pointed(half_span: F64, sill: F64, springing: F64, inset: F64 = 0.0) -> Polygon {
  radius = 2.0 * half_span - inset
  sweep = (half_span / radius).acos()
  right = [spot(half_span - inset, sill + inset)]
    + List.filled_by(7, i => spot(-half_span, springing) + heading(sweep * F64(i) / 6.0) * radius)
  right + right[..7].reversed().map(at => spot(-at.x, at.y))
}

fn lancet(inset: F64) -> Polygon { pointed(0.85, -1.6, 0.8, inset: inset) }
fn great_lancet(inset: F64) -> Polygon { pointed(1.35, -2.1, 0.9, inset: inset) }

fn gap(plane: Plane, outline: Polygon) -> Opening {
  Opening { plane, outline, panes: [Pane { tint: :air, shape: outline }] }
}

// The hole that the falling arch tore in the roof. Each plank has broken off at its own length.
fn breach() -> Opening {
  slope = chapel.roof_slope(-half_width).plane
  lower = broken_ends([-0.2, -0.9, -0.6, -1.2, -1.0, -1.3, -0.5, -0.8, -0.1])
  upper = broken_ends([0.3, 0.5, 1.1, 0.8, 1.3, 0.9, 1.2, 0.6, 0.4])
  Opening {
    plane: Plane(slope.point_at(slope.spot_of(point(12.0, -2.0, 8.1))), slope.normal),
    outline: polygon.rectangle(-1.6, -1.5, 1.6, 1.5),
    panes: [Pane { tint: :air, shape: lower + upper.reversed() }],
  }
}

fn broken_ends(lengths: [F64]) -> List<Spot> {
  var corners = List<Spot>()
  for i, length in lengths {
    (left, splinter) = (0.34 * F64(i) - 1.53, if i % 3 == 0 { 0.14 } else { -0.1 })
    corners += [spot(left, length - splinter), spot(left + 0.34, length + splinter)]
  }

  corners
}

// No figure's color is used anywhere else, so a figure can't be mistaken for its background.
table background(figure: Figure) -> List<Tint> {
  :bird  => [:sea, :straw, :night, :honey]
  :fish  => [:rose, :honey, :wine, :straw]
  :hare  => [:lilac, :straw, :wine, :honey]
  :key   => [:moss, :sea, :night, :rose]
  :crown => [:honey, :sea, :night, :rose]
  :star  => [:rose, :sea, :night, :lilac]
  :moon  => [:lilac, :sea, :night, :moss]
}

fn window(figure: Figure) -> Opening {
  [first, second, dark, trim] = background(figure) else panic("a background has four tints")
  (outline, field) = match figure {
    :star => (polygon.regular(spot(0.0, 0.0), 1.75, 24), petals(first, second, trim))
    :crown => (great_lancet(0.0), diamonds(great_lancet(0.14), [first, second, trim]))
    else => (lancet(0.0), diamonds(lancet(0.1), [first, second, first, trim]))
  }

  roundel = medallion(dark, [trim, :straw])
  panes = [Pane { tint: dark, shape: outline }] + field + roundel + figure.panes()
  Opening { plane: plane_of(figure), outline, panes, figure }
}

// A lattice of diamonds set in lead, a few of which have fallen out.
fn diamonds(within: [Spot], tints: [Tint]) -> List<Pane> {
  var luck = random.new(Int(tints[0])), panes: List<Pane> = [Pane { tint: :lead, shape: within }]
  corners = [spot(0.19, 0.0), spot(0.0, 0.28), spot(-0.19, 0.0), spot(0.0, -0.28)]
  for row in -8..=12 {
    for column in -4..=4 {
      center = spot(0.19 * F64(2 * column + row.floor_mod(2)), 0.28 * F64(row))
      shape = polygon.overlap(corners.map(corner => center + corner * 0.92), within) else continue
      tint = if luck.chance(0.04) { Tint.air } else { tints[row.floor_mod(tints.size)] }
      if center.length() > 0.45 { panes.push(Pane { tint, shape }) }
    }
  }

  panes
}

// The dark disc behind a figure, and the band of small panes round it.
fn medallion(dark: Tint, band: [Tint]) -> List<Pane> {
  rim = polygon.regular(spot(0.0, 0.0), 0.62, 20)
  [Pane { tint: dark, shape: rim }] + List.filled_by(rim.size, i => {
    (from, to) = (rim[i], rim[(i + 1) % rim.size])
    Pane { tint: band[i % band.size], shape: [from, from * 1.18, to * 1.18, to] }
  })
}

fn petals(first: Tint, second: Tint, trim: Tint) -> List<Pane> {
  half = [spot(0.78, -0.13), spot(1.3, -0.28), spot(1.52, -0.2), spot(1.68, 0.0)]
  petal = half[..] + half[..3].reversed().map(at => spot(at.x, -at.y))
  var panes = List<Pane>()
  for i in 0..12 {
    (along, between) = (heading(tau * F64(i) / 12.0), heading(tau * (F64(i) + 0.5) / 12.0))
    tint = if i % 2 == 0 { first } else { second }
    panes.push(Pane { tint, shape: petal.map(at => at.rotate(along)) })
    panes.push(Pane { tint: :straw, shape: polygon.regular(along * 1.3, 0.13, 8) })
    panes.push(Pane { tint: trim, shape: polygon.regular(between * 1.59, 0.12, 8) })
  }

  panes
}
