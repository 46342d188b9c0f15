// The check that nothing gets between a figure and its stone.
import ./alignment { stone_under }
import ./calendar { Time }
import ./glass { Figure }
import ./ivy
import ./light { Beam, Landing }
import ./polygon
import ./stones { Stone }
import ./windows

// Whether the figure's heart is on the stone, and no leaf or other stonework takes any of its light
// on the way.
pub fn is_unobstructed(figure: Figure, stone: Stone, time: Time) -> Bool {
  if stone_under(figure, time) != stone { return false }
  beam = light.beam_through(windows.plane_of(figure), time) else return false
  ivy.is_clear_of(figure, time.day)
    and not beam.landings(glass.figure_bounds)
      .any(landing => intercepts(landing, beam, figure, stone))
}

// A figure may drape over the steps that its stone is in, or spill past a pillar's sides. What
// counts against it is something else that catches its light first.
fn intercepts(landing: Landing, beam: Beam, figure: Figure, stone: Stone) -> Bool {
  if landing.part == :steps and stone.part == :steps { return false }

  // The stone's own lid or ledge may take the margin round the figure, but none of the figure.
  caught = if landing.part == stone.part {
    landing.shapes.filter_map(shape => polygon.overlap(figure.outline(), shape))
  } else {
    landing.shapes
  }

  caught.any(shape => {
    shape.any(ray => beam.depth(ray, landing.plane) < beam.depth(ray, stone.plane()) - 1e-6)
  })
}
