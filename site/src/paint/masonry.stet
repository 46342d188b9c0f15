// Dresses the chapel's bare faces in weathered blocks. This is only for looks: light and the
// visitor go by the faces themselves.
import random { Rng }
import ../rules/chapel { Part }
import ../rules/polygon { Polygon }
import ../rules/solid { Face }
import ../rules/space { Plane, Point, Spot, spot }
import ../rules/stones { Stone }
import ../rules/windows { Opening }
import ./colors { Color, hex }
import ./wear { Wear }

pub data Tile { corners: List<Point>, center: Point, color: Color, wear: Wear }
pub data Facing { face: Face, mortar: Color, tiles: List<Tile>, marked: List<Stone> }

// `blocks` is in the order of `chapel.blocks`.
pub data Masonry { shell: List<Facing>, blocks: List<List<Facing>> }

pub fn Masonry.new() -> Masonry {
  var luck = random.new(1348)
  Masonry {
    shell: chapel.shell.map(surface => dress(surface.face, surface.part, edit luck)),
    blocks: chapel.blocks.map(
      block => block.solid.faces.map(face => dress(face, block.part, edit luck))
    ),
  }
}

// A part's color, and the size of its blocks if it's made of several.
table material(part: Part) -> (Color, Spot?) {
  :floor     => (hex(0xa39a8c), spot(1.15, 0.84))
  :wall(_)   => (hex(0xb8a992), spot(0.95, 0.47))
  :roof      => (hex(0x6b5340), spot(0.6, 20.0))
  :steps     => (hex(0xbcb09c), spot(20.0, 1.25))
  :pillar(_) => (hex(0xd0c0a4), spot(200.0, 0.56))
  else       => (hex(0xc8b99f), none)
}

fn dress(face: Face, part: Part, edit luck: Rng) -> Facing {
  (color, size) = material(part)
  shapes: List<Polygon> = if size is some(block) {
    courses(face, block, edit luck)
  } else {
    [face.outline]
  }

  var tiles = shapes.map(shape => weathered(face.plane, shape, color, edit luck))
  for opening in windows.openings {
    if part is not :wall(_) or face.plane.height_of(opening.plane.origin) > 0.01 { continue }
    tiles += surround(opening).map(shape => weathered(opening.plane, shape, color * 1.2, edit luck))
  }

  marked = Stone.all.filter(stone => is_set_in(face, stone))
  Facing {
    face,
    mortar: color * 0.62 * exposure(face.plane.origin, face.plane.normal),
    tiles,
    marked,
  }
}

fn is_set_in(face: Face, stone: Stone) -> Bool {
  face.plane.height_of(stone.center).abs() < 1e-6
    and polygon.contains(face.outline, face.plane.spot_of(stone.center))
}

// Rows are counted from the chapel's own origin, so that joints line up from face to face.
fn courses(face: Face, size: Spot, edit luck: Rng) -> List<Polygon> {
  ground = -face.plane.origin.dot(face.plane.up)
  reach = face.outline.map(corner => corner.length()).max() else 0.0
  var shapes = List<Polygon>(), bottom = ground + ((-reach - ground) / size.y).floor() * size.y
  while bottom < reach {
    var left = -reach - min(size.x, 1.0) * luck.float()
    while left < reach {
      right = left + size.x * (0.7 + 0.6 * luck.float())
      block =
        chipped(polygon.rectangle(left, bottom, right - 0.022, bottom + size.y - 0.022), edit luck)
      if polygon.overlap(block, face.outline) is some(shape) { shapes.push(shape) }
      left = right
    }

    bottom += size.y
  }

  shapes
}

fn chipped(block: [Spot], edit luck: Rng) -> Polygon {
  var corners = List<Spot>()
  for i, corner in block {
    if luck.chance(0.6) {
      corners.push(corner + spot(luck.float() - 0.5, luck.float() - 0.5) * 0.018)
      continue
    }

    for neighbor in [block[(i + 3) % 4], block[(i + 1) % 4]] {
      corners.push(corner + (neighbor - corner).normalize_or_zero() * (0.02 + 0.08 * luck.float()))
    }
  }

  corners
}

// The dressed stones that frame an opening, long and short by turns.
fn surround(opening: Opening) -> List<Polygon> {
  var shapes = List<Polygon>()
  for i, from in opening.outline {
    to = opening.outline[(i + 1) % opening.outline.size]
    outward = -(to - from).perpendicular().normalize_or_zero()
    if opening.plane.point_at(from + outward).z < -0.5 { continue }
    count = ((to - from).length() / 0.48).ceil().to_int_clamped(1, 20)
    for n in 0..count {
      (start, end) =
        (from.mix(to, (F64(n) + 0.03) / F64(count)), from.mix(to, F64(n + 1) / F64(count)))
      depth = outward * (if shapes.size % 2 == 0 { 0.3 } else { 0.2 })
      shapes.push([start, end, end + depth, start + depth])
    }
  }

  shapes
}

fn weathered(plane: Plane, shape: [Spot], color: Color, edit luck: Rng) -> Tile {
  center = plane.point_at(polygon.middle(shape))
  damp = (center.x * 0.9 + center.y * 0.5).sin() * (center.y * 0.8 - center.x * 0.35).cos()
  moss = ((damp + luck.float() * 0.5 - center.z * 0.3) * 0.4).clamp(0.0, 0.5)
  stone = color.mix(hex(0xb98f68), luck.float() * 0.16).mix(hex(0x6f8556), moss)
  Tile {
    corners: plane.place(shape),
    center,
    color: stone * (0.92 + 0.16 * luck.float()) * exposure(center, plane.normal),
    wear: Wear(plane, shape, edit luck),
  }
}

// A rough measure of how much of the sky's light gets to a point.
fn exposure(at: Point, normal: Point) -> F64 {
  from_openings = windows.openings.sum(opening => {
    line = opening.plane.origin - at
    toward = line.normalize_or_zero()
    facing = max(toward.dot(normal), 0.0) * max(-toward.dot(opening.plane.normal), 0.0)
    facing * polygon.area(opening.outline) / (line.length_squared() + 8.0)
  })

  0.62 + 1.25 * from_openings + 0.1 * normal.z - 0.025 * at.z
}
