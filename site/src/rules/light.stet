// Follows sunlight from an opening to the stone that stops it.
//
// The sun's rays are parallel, so each spot of an opening lights one point in the room. To find
// them all at once, every face that looks at the sun is slid along the rays into the opening's
// plane. Where two faces overlap there, the nearer one is cut out of the farther.
import ./calendar { Time }
import ./chapel { Hit, Part }
import ./glass { Figure, Pane, Tint }
import ./ivy
import ./polygon { Polygon }
import ./solid { Face }
import ./space { Plane, Point, Spot }
import ./sun
import ./windows { Opening }

// Light that only grazes a wall doesn't get through it. This is the sine of about two degrees.
const least_slant = 0.035

// Sunlight that's passing through a plane, along the unit vector `travel`.
pub data Beam { source: Plane, travel: Point }

// The share of a beam that one face stops. `shapes` are in the plane of the beam's source, and
// `block` is a position in `chapel.blocks`, or none for the shell.
pub data Landing { part: Part, block: Int?, plane: Plane, shapes: List<Polygon> }

// There's no beam at night, or while the sun is on the other side of the wall.
pub fn beam_through(source: Plane, time: Time) -> Beam? {
  beam = Beam { source, travel: -sun.direction(time) }
  if sun.is_up(time) and beam.slant() > least_slant { beam } else { none }
}

// This is 1 when the sun looks straight in, and falls to 0 as it comes round to the wall.
pub fn Beam.slant(self) -> F64 { @travel.dot(@source.normal) }

// How far the ray from a spot of the source goes to reach a plane.
pub fn Beam.depth(self, from: Spot, plane: Plane) -> F64 {
  plane.reach(@source.point_at(from), @travel)
}

pub fn Beam.cast(self, shape: [Spot], onto: Plane) -> List<Point> {
  shape.map(corner => onto.crossing(@source.point_at(corner), @travel))
}

// Shares out the light from a convex part of the source among the faces that stop it.
pub fn Beam.landings(self, outline: [Spot]) -> List<Landing> {
  in_path = @faces_in_path(outline)
  in_path.map(landing => @shaded(landing, in_path)).filter(landing => not landing.shapes.is_empty())
}

fn Beam.faces_in_path(self, outline: [Spot]) -> List<Landing> {
  width = outline.map(corner => corner.length()).max() else 0.0
  var found = chapel.shell.filter_map(surface => @meet(outline, surface.face, surface.part, none))
  for i, block in chapel.blocks {
    if not block.solid.is_near_line(@source.origin, @travel, width) { continue }
    found += block.solid.faces.filter_map(face => @meet(outline, face, block.part, i))
  }

  found
}

// The light that a face would stop if nothing else were in the way.
fn Beam.meet(self, outline: [Spot], face: Face, part: Part, block: Int?) -> Landing? {
  if face.plane.normal.dot(@travel) > -1e-6 { return none }
  var slid = face.corners.map(corner => @source.spot_of(@source.crossing(corner, @travel)))
  if not polygon.has_area(slid) { return none }
  if polygon.area(slid) < 0.0 { slid.reverse() }
  Landing { part, block, plane: face.plane, shapes: [try polygon.overlap(outline, slid)] }
}

// Takes away from a landing whatever another face stops first.
fn Beam.shaded(self, landing: Landing, in_path: [Landing]) -> Landing {
  var lit = landing
  for other in in_path {
    shared = polygon.overlap(landing.shapes[0], other.shapes[0]) else continue

    // Faces never pass through each other, so one ray settles which of two is nearer.
    ray = polygon.middle(shared)
    if @depth(ray, other.plane) < @depth(ray, landing.plane) {
      lit.shapes = lit.shapes.flat_map(shape => polygon.without(shape, other.shapes[0]))
    }
  }

  lit
}

// One pane's light on one face.
pub data Patch { tint: Tint, shapes: List<List<Point>> }

// All that one opening throws on one face. Later patches lie over earlier ones, and a leaf's
// shadow is a patch of `:lead`.
pub data Pool { block: Int?, plane: Plane, patches: List<Patch> }

pub fn pools(time: Time) -> List<Pool> {
  windows.openings.flat_map(opening => pools_from(opening, time))
}

fn pools_from(opening: Opening, time: Time) -> List<Pool> {
  beam = beam_through(opening.plane, time) else return []
  shadows = leaves_over(opening, time).map(shape => Pane { tint: :lead, shape })
  beam.landings(opening.outline).map(landing => {
    patches = beam.patches(opening.panes, landing) + beam.patches(shadows, landing)
    Pool { block: landing.block, plane: landing.plane, patches }
  })
}

pub fn leaves_over(opening: Opening, time: Time) -> List<Polygon> {
  figure = opening.figure else return []
  ivy.vine_on(figure).leaves_on(time.day)
}

fn Beam.patches(self, panes: [Pane], landing: Landing) -> List<Patch> {
  panes.filter_map(pane => {
    lit = landing.shapes.filter_map(shape => polygon.overlap(pane.shape, shape))
    if lit.is_empty() { return none }
    some(Patch { tint: pane.tint, shapes: lit.map(shape => @cast(shape, landing.plane)) })
  })
}

// What becomes of the light from a figure's heart. It `goes_out` where it meets another opening.
pub type Fate = sun_is_down | window_in_shade | behind_ivy | goes_out(Hit) | lands(Hit)

pub fn fate(figure: Figure, time: Time) -> Fate {
  if not sun.is_up(time) { return :sun_is_down }
  beam = beam_through(windows.plane_of(figure), time) else return :window_in_shade
  if ivy.hides(figure, time.day) { return :behind_ivy }
  hit = chapel.first_hit(beam.source.origin, beam.travel) else panic("the room is closed")
  if windows.is_in_an_opening(hit.at) { :goes_out(hit) } else { :lands(hit) }
}
