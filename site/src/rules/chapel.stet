// The chapel's stonework: a convex room, and the convex blocks that stand in it. Light, sight,
// walking and the picture all go by this one model.
import ./polygon { Polygon }
import ./solid { Face, Solid, at_height }
import ./space { Point, Spot, east, heading, north, point, spot, zenith }

pub const length = 18.0
pub const half_width = 5.0
pub const eaves_height = 6.6
pub const ridge_height = 9.1
pub const pillar_height = 5.0
pub const pillar_radius = 0.46
pub const step_rise = 0.2
pub const step_edges = [14.0, 14.8, 15.6]

pub type Side = north | south | east | west

// What a visitor would call one thing, however many faces it has.
pub type Part =
  | floor
  | wall(Side)
  | roof
  | steps
  | pillar(Int)
  | arch
  | altar
  | tomb
  | font
  | rubble

pub data Surface { part: Part, face: Face }
pub data Block { part: Part, solid: Solid }

// The floor, the walls and the roof, which all face inward.
pub const shell: List<Surface> = [
  Surface { part: :floor, face: lengthwise(spot(-half_width, 0.0), spot(half_width, 0.0), zenith) },
  Surface { part: :wall(:south), face: side_wall(-half_width, north) },
  Surface { part: :wall(:north), face: side_wall(half_width, -north) },
  Surface { part: :wall(:west), face: gable(0.0, east) },
  Surface { part: :wall(:east), face: gable(length, -east) },
  Surface { part: :roof, face: roof_slope(-half_width) },
  Surface { part: :roof, face: roof_slope(half_width) },
]

pub const blocks: List<Block> = steps() + arcade() + furniture() + rubble()

// A face that runs the length of the chapel, between two points of its cross section.
fn lengthwise(from: Spot, to: Spot, facing: Point) -> Face {
  Face(section([from, to], 0.0) + section([to, from], length), facing)
}

// Stands a shape across the nave, `x` meters from the west wall.
fn section(shape: [Spot], x: F64) -> List<Point> { shape.map(at => point(x, at.x, at.y)) }

fn side_wall(y: F64, facing: Point) -> Face {
  lengthwise(spot(y, 0.0), spot(y, eaves_height), facing)
}

pub fn roof_slope(eaves_y: F64) -> Face {
  lengthwise(spot(eaves_y, eaves_height), spot(0.0, ridge_height), -zenith)
}

fn gable(x: F64, facing: Point) -> Face {
  var outline = polygon.rectangle(-half_width, 0.0, half_width, eaves_height)
  outline.insert(3, spot(0.0, ridge_height))
  Face(section(outline, x), facing)
}

fn upright(part: Part, footprint: [Spot], bottom: F64, top: F64) -> Block {
  Block { part, solid: Solid.between(at_height(footprint, bottom), at_height(footprint, top)) }
}

fn steps() -> List<Block> {
  List.filled_by(step_edges.size, i => {
    footprint = polygon.rectangle(step_edges[i], -half_width, length, half_width)
    upright(:steps, footprint, step_rise * F64(i), step_rise * F64(i + 1))
  })
}

// A square with its corners cut off.
fn chamfered(center: Spot, radius: F64) -> Polygon {
  [spot(1.0, 0.0), spot(0.0, 1.0), spot(-1.0, 0.0), spot(0.0, -1.0)].flat_map(side => {
    [-0.68, 0.68].map(along => center + (side + side.perpendicular() * along) * radius)
  })
}

// A stack of blocks, whose `profile` gives the height and the radius at each joint.
fn column(part: Part, center: Spot, profile: [(F64, F64)]) -> List<Block> {
  joints = profile.map(((height, radius)) => at_height(chamfered(center, radius), height))
  List.filled_by(joints.size - 1, i => Block {
    part,
    solid: Solid.between(joints[i], joints[i + 1]),
  })
}

const pillar_base: List<(F64, F64)> = [(0.0, 0.62), (0.3, 0.62), (0.5, pillar_radius)]
const stump = pillar_base + [(1.25, pillar_radius)]
const whole_pillar = pillar_base + [(4.4, pillar_radius), (4.8, 0.64), (pillar_height, 0.64)]
const voussoirs = 7
const intrados = 3.7  // The radius of an arch's inner curve.
const extrados = 4.3  // And of its outer one.

// Three arches cross the nave. The southeast pillar has fallen, and taken most of its arch with it.
fn arcade() -> List<Block> {
  var built = List<Block>()
  for number in 0..6 {
    x = 4.0 * F64(number / 2 + 1)
    side = if number % 2 == 0 { 1.0 } else { -1.0 }
    center = spot(x, 2.4 * side)
    if number == 5 {
      built += column(:pillar(number), center, stump)
      continue
    }

    built += column(:pillar(number), center, whole_pillar)
    built.push(overhead(polygon.rectangle(2.72 * side, pillar_height, half_width * side, 5.4), x))
    for i in 0..(if number == 4 { 5 } else { voussoirs }) { built.push(voussoir(x, side, i)) }
  }

  built
}

fn overhead(shape: [Spot], x: F64) -> Block {
  Block { part: :arch, solid: Solid.between(section(shape, x - 0.3), section(shape, x + 0.3)) }
}

fn voussoir(x: F64, side: F64, index: Int) -> Block {
  corners = [(intrados, index), (extrados, index), (extrados, index + 1), (intrados, index + 1)]
  overhead(corners.map(((radius, joint)) => on_arch(side, radius, joint)), x)
}

// Each half of a pointed arch is an arc whose center is on the far side of the nave's middle.
fn on_arch(side: F64, radius: F64, joint: Int) -> Spot {
  offset = 1.6
  along = heading((offset / radius).acos() * F64(joint) / F64(voussoirs)) * radius
  spot((along.x - offset) * side, pillar_height + along.y)
}

// The ends of each joint in an arch, in the nave's cross section.
const arch_joints: List<(Spot, Spot)> = [1.0, -1.0].flat_map(side => {
  List.filled_by(voussoirs, i => (on_arch(side, intrados, i + 1), on_arch(side, extrados, i + 1)))
})

// How many of an arch's joints would pass between two points, if they ran on without end.
pub fn joints_between(a: Point, b: Point) -> Int {
  arch_joints.count(((inner, outer)) => {
    joint = outer - inner
    (joint.cross(spot(a.y, a.z) - inner) > 0.0) != (joint.cross(spot(b.y, b.z) - inner) > 0.0)
  })
}

fn furniture() -> List<Block> {
  [
    upright(:altar, polygon.rectangle(17.0, -1.0, 17.8, 1.0), 0.6, 1.84),
    upright(:altar, polygon.rectangle(16.94, -1.12, 17.86, 1.12), 1.84, 1.98),
    upright(:tomb, polygon.rectangle(5.0, 3.6, 7.0, 4.9), 0.0, 1.25),
    upright(:tomb, polygon.rectangle(4.92, 3.55, 7.08, 4.95), 1.25, 1.4),
  ] + column(:font, spot(1.7, 2.9), [(0.0, 0.45), (0.3, 0.25), (0.5, 0.52), (1.15, 0.52)])
}

fn rubble() -> List<Block> {
  [
    fallen(spot(13.1, -3.8), 0.42, 0.5),
    fallen(spot(11.9, -4.3), 0.3, 1.9),
    fallen(spot(13.3, -2.6), 0.24, 1.1),
    fallen(spot(10.8, -2.7), 0.33, 2.5),
    fallen(spot(11.78, -3.5), 0.16, 0.2),
  ]
}

fn fallen(center: Spot, size: F64, angle: F64) -> Block {
  outline = [spot(-1.0, -0.7), spot(1.0, -0.5), spot(1.0, 0.5), spot(-0.6, 0.7), spot(-1.0, 0.3)]
  upright(:rubble, outline.map(at => center + at.rotate(heading(angle)) * size), 0.0, size * 1.2)
}

pub fn ground_height(at: Spot) -> F64 { step_rise * F64(step_edges.count(edge => at.x >= edge)) }

pub data Hit { part: Part, at: Point, distance: F64 }

// The first stone that a ray meets. `direction` is a unit vector.
pub fn first_hit(from: Point, direction: Point) -> Hit? {
  var hits = List<(F64, Part)>()
  for surface in shell {
    if surface.face.struck_at(from, direction) is some(distance) {
      hits.push((distance, surface.part))
    }
  }

  for block in blocks {
    if not block.solid.is_near_line(from, direction, 0.0) { continue }
    for face in block.solid.faces {
      if face.struck_at(from, direction) is some(distance) { hits.push((distance, block.part)) }
    }
  }

  (distance, part) = try hits.min_by(hit => hit.0)
  Hit { part, at: from + direction * distance, distance }
}

// Whether no stone stands between an eye and a point, which may lie on a surface.
pub fn is_in_sight(eye: Point, target: Point) -> Bool {
  hit = first_hit(eye, (target - eye).normalize_or_zero()) else return true
  hit.distance > (target - eye).length() - 0.01
}
