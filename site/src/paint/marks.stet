// The builder's marks, as strokes that fit between -1 and 1.
import math { tau }
import ../rules/space { Spot, heading, spot }
import ../rules/stones { Mark }

pub fn strokes(mark: Mark) -> List<List<Spot>> {
  match mark {
    :spiral => [curve(t => heading(2.25 * tau * t) * (0.1 + 0.9 * t))]
    :ring => [curve(t => heading(tau * t) * 0.85)]
    :cross => [[spot(-0.9, 0.0), spot(0.9, 0.0)], [spot(0.0, -0.9), spot(0.0, 0.9)]]
    :wave => [0.4, -0.4].map(y => curve(t => spot(2.0 * t - 1.0, y + 0.25 * (1.5 * tau * t).sin())))
    :knot => [curve(t => (heading(tau * t) + heading(-2.0 * tau * t) * 2.0).perpendicular() / 3.0)]
    :arrow => [[spot(0.0, -0.9), spot(0.0, 0.9)], [spot(-0.6, 0.2), spot(0.0, 0.9), spot(0.6, 0.2)]]
    :hourglass => [
      [spot(-0.6, 0.9), spot(0.6, 0.9), spot(-0.6, -0.9), spot(0.6, -0.9), spot(-0.6, 0.9)],
    ]
  }
}

// Follows a formula as its argument goes from 0 to 1.
fn curve(formula: fn(F64) -> Spot) -> List<Spot> { List.filled_by(41, i => formula(F64(i) / 40.0)) }
