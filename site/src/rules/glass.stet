// The colors of the glass, and the seven figures that are cut from it.
import math { tau }
import ./polygon { Polygon }
import ./space { heading, spot }

// `air` is a gap with no glass in it, and `lead` lets no light through.
pub type Tint =
  | red
  | blue
  | green
  | gold
  | violet
  | amber
  | silver
  | night
  | wine
  | moss
  | honey
  | sea
  | rose
  | lilac
  | straw
  | air
  | lead

pub data Pane { tint: Tint, shape: Polygon }

pub table Figure | title: Str     | tint: Tint {
  bird           | "red bird"     | :red
  fish           | "blue fish"    | :blue
  hare           | "green hare"   | :green
  key            | "golden key"   | :gold
  crown          | "violet crown" | :violet
  star           | "amber star"   | :amber
  moon           | "silver moon"  | :silver
}

// Every figure fits in a circle of this radius. The circle's center is called the figure's heart.
pub const figure_radius = 0.58

// A convex polygon that just holds that circle.
pub const figure_bounds: Polygon = polygon.regular(spot(0.0, 0.0), figure_radius * 1.02, 16)

// The figures are drawn on a grid where that circle's radius is a little over 20.
const grid_unit = figure_radius / 21.0

pub fn Figure.outline(self) -> Polygon {
  match self {
    :bird => traced(
      "20,5 15,8 11,8 8,6 5,4 4,10 -1,16 -9,18 -7,14 -12,13 -8,10 -11,8 -6,5 -5,1 "
        + "-20,-3 -13,-6 -16,-12 -6,-6 -2,-7 -5,-18 3,-13 7,-5 12,-2 15,3"
    )
    :fish => traced(
      "20,0 16,5 10,8 5,9 -4,15 -4,8 -11,2 -18,9 -16,0 -18,-9 -11,-2 -5,-7 -6,-12 "
        + "2,-9 10,-8 16,-5 18,-3 15,-1"
    )
    :hare => traced(
      "18,3 14,8 11,9 8,16 3,19 4,14 7,9 1,14 -4,14 0,10 6,6 3,4 -4,5 -10,3 -13,-2 "
        + "-16,-1 -18,-4 -16,-7 -13,-7 -11,-13 2,-13 1,-11 -3,-10 -1,-7 5,-7 7,-13 13,-13 12,-11 "
        + "10,-10 11,-4 11,0 16,0"
    )
    :key => traced(
      "-2,-19 2,-19 2,-17 11,-17 11,-13 7,-13 7,-11 11,-11 11,-7 2,-7 2,1 5,1 5,3 "
        + "3,4 7,6 9,11 7,17 0,20 -7,17 -9,11 -7,6 -3,4 -5,3 -5,1 -2,1"
    )
    :crown => traced("-13,-12 13,-12 13,-7 18,9 11,2 8,12 4,3 0,18 -4,3 -8,12 -11,2 -18,9 -13,-7")
    :star => List.filled_by(16, i => {
      heading(tau * F64(i) / 16.0) * [20.0, 7.0, 15.0, 7.0][i % 4] * grid_unit
    })
    :moon => traced(
      "13,15 6,16 0,15 -6,11 -10,6 -11,0 -10,-6 -6,-11 0,-15 6,-16 13,-15 "
        + "8,-12 4,-8 2,-3 2,3 4,8 8,12"
    )
  }
}

// The figure's glass, and then the details that are painted over it.
pub fn Figure.panes(self) -> List<Pane> {
  details: List<Polygon> = match self {
    :bird => [dot(13.0, 5.5, 1.0), traced("-4,1 5,3 5,2")]
    :fish => [dot(13.5, 2.5, 1.4), traced("9,7 6,0 9,-7 7,0")]
    :hare => [dot(13.0, 5.0, 1.0), traced("-9,-1 -3,-3 -2,-8 -4,-4")]
    :key => [dot(0.0, 12.0, 4.0)]
    :crown => [dot(-8.0, -8.0, 1.6), dot(0.0, -8.0, 1.6), dot(8.0, -8.0, 1.6)]
    :star => []
    :moon => [traced("-6,5 -4,3 -1,5 -4,4")]
  }

  [Pane { tint: @tint, shape: @outline() }] + details.map(shape => Pane { tint: :lead, shape })
}

fn dot(x: F64, y: F64, radius: F64) -> Polygon {
  polygon.regular(spot(x, y) * grid_unit, radius * grid_unit, 10)
}

// Reads corners that are written as in an SVG polygon.
fn traced(corners: Str) -> Polygon {
  corners.split(' ').list().map(corner => {
    [x, y] = corner.split(',').list().filter_map(number => number.to_float())
      else panic("a corner is two numbers")
    spot(x, y) * grid_unit
  })
}
