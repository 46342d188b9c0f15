// The lichen and cracks that show on a block from close by.
import math { tau }
import random { Rng }
import ../rules/polygon { Polygon }
import ../rules/space { Plane, Point, Spot, heading }

pub data Wear { stains: List<List<Point>>, lichen: List<List<Point>>, crack: List<Point> }

pub fn Wear.new(plane: Plane, block: [Spot], edit luck: Rng) -> Wear {
  Wear {
    stains: blotches(block, 2, 0.3, edit luck).map(shape => plane.place(shape)),
    lichen: blotches(block, 4, 0.07, edit luck).map(shape => plane.place(shape)),
    crack: if luck.chance(0.16) { plane.place(crack(block, edit luck)) } else { [] },
  }
}

pub fn blob(center: Spot, radius: F64, edit luck: Rng) -> Polygon {
  List.filled_by(
    11,
    i => center + heading(tau * F64(i) / 11.0) * radius * (0.6 + 0.4 * luck.float()),
  )
}

fn blotches(block: [Spot], count: Size, largest: F64, edit luck: Rng) -> List<Polygon> {
  List
    .filled_by(count, _ => {
      center = polygon.middle(block).mix(on_edge(block, edit luck), luck.float().sqrt())
      blob(center, largest * (0.2 + 0.8 * luck.float()), edit luck)
    })
    .filter_map(shape => polygon.overlap(shape, block))
}

fn crack(block: [Spot], edit luck: Rng) -> List<Spot> {
  start = on_edge(block, edit luck)
  run = (polygon.middle(block) - start) * 1.3
  List.filled_by(
    6,
    i => start + (run + run.perpendicular() * (luck.float() - 0.5) * 0.5) * F64(i) / 5.0,
  )
}

fn on_edge(block: [Spot], edit luck: Rng) -> Spot {
  corner = luck.below(block.size)
  block[corner].mix(block[(corner + 1) % block.size], luck.float())
}
