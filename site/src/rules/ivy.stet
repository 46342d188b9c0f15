// The ivy that has crept over some of the windows. It's bare in winter and in full leaf in summer.
// Positions are in the plane of the window that it grows on.
import random { Rng }
import ./calendar { Day }
import ./glass { Figure }
import ./polygon { Polygon }
import ./space { Spot, heading, spot }
import ./windows

pub const first_bud: Day = 120
const full_leaf: Day = 160
pub const first_fall: Day = 262
pub const last_leaf: Day = 304

// A leaf with more `lateness` opens later and falls sooner.
data Leaf { center: Spot, tip: Spot, lateness: F64 }
pub type Vine { pub readonly stems: List<List<Spot>> = [], leaves: List<Leaf> = [] }

// Where a vine's leftmost and rightmost stems end, and how many stems it has.
table extent(figure: Figure) -> (Spot, Spot, Size) {
  :hare => (spot(-0.9, 0.7), spot(1.1, 2.1), 8)
  :fish => (spot(-0.7, 0.2), spot(1.0, 1.4), 7)
  :bird => (spot(0.3, -1.4), spot(1.5, -0.2), 3)
  :star => (spot(-2.0, 0.3), spot(-1.1, -1.2), 3)
  :key  => (spot(-1.4, 0.6), spot(-0.9, -1.2), 2)
  else  => (spot(1.2, -1.0), spot(1.6, 0.8), 2)
}

const vines: List<Vine> = Figure.all.map(grow)

pub fn vine_on(figure: Figure) -> read Vine { vines[Int(figure)] }

fn grow(figure: Figure) -> Vine {
  (left, right, count) = extent(figure)
  ground = -windows.plane_of(figure).origin.z
  var luck = random.new(Int(figure)), vine = Vine {}
  for i in 0..count {
    top = left.mix(right, F64(i) / F64(count - 1))
    root = spot((left.x + right.x + top.x) / 3.0, ground)
    sway = luck.float() * 6.0
    stem = List.filled_by(25, joint => {
      root.mix(top, (F64(joint) / 24.0).pow(0.7))
        + spot(0.08 * (F64(joint) * 0.8 + sway).sin(), 0.0)
    })

    for joint in stem[2..] { vine.leaves.push(sprout(joint, edit luck)) }
    vine.stems.push(stem)
  }

  vine
}

fn sprout(joint: Spot, edit luck: Rng) -> Leaf {
  Leaf {
    center: joint + spot(luck.float() - 0.5, luck.float() - 0.5) * 0.22,
    tip: heading(-2.7 + 2.2 * luck.float()) * (0.18 + 0.1 * luck.float()),
    lateness: 0.6 * luck.float(),
  }
}

// How far the ivy is in leaf, from 0 to 1.
pub fn fullness(day: Day) -> F64 {
  opened = F64(day - first_bud) / F64(full_leaf - first_bud)
  unfallen = F64(last_leaf - day) / F64(last_leaf - first_fall)
  min(opened, unfallen).clamp(0.0, 1.0)
}

// A leaf of five lobes, with its tip at (1, 0).
const lobes = [
  spot(1.0, 0.0), spot(0.42, 0.38), spot(0.28, 0.88), spot(-0.2, 0.6), spot(-0.66, 0.5),
  spot(-0.5, 0.0), spot(-0.66, -0.5), spot(-0.2, -0.6), spot(0.28, -0.88), spot(0.42, -0.38),
]

// The outline of each leaf that's out on a day.
pub fn Vine.leaves_on(self, day: Day) -> List<Polygon> {
  season = fullness(day)
  @leaves.filter(leaf => leaf.lateness < season).map(leaf => {
    size = min((season - leaf.lateness) / 0.4, 1.0)
    lobes.map(corner => leaf.center + corner.rotate(leaf.tip) * size)
  })
}

// Whether every leaf stays outside the circle that holds the figure.
pub fn is_clear_of(figure: Figure, day: Day) -> Bool {
  vine_on(figure).leaves_on(day).all(leaf => polygon.overlap(leaf, glass.figure_bounds) is none)
}

// Whether a leaf covers the figure's heart.
pub fn hides(figure: Figure, day: Day) -> Bool {
  is_under(vine_on(figure).leaves_on(day), spot(0.0, 0.0))
}

pub fn is_under(leaves: [Polygon], at: Spot) -> Bool {
  leaves.any(leaf => polygon.contains(leaf, at))
}
