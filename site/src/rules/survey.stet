// Finds the times when a figure crosses a stone on a feast, which riddles are drawn from.
import ./alignment { Alignment, stone_under }
import ./calendar { Feast, Time }
import ./glass { Figure }
import ./light
import ./stones { Stone }
import ./sun
import ./windows

// A riddle never needs a sun that's so low, or so slanting, that the figure is dim or smeared.
const least_altitude = 5.0
const least_slant_on_glass = 0.25
const least_slant_on_stone = 0.35

// Every alignment that falls on a feast. Some are partly obstructed, and won't make riddles.
pub fn all_alignments() -> List<Alignment> {
  var found = List<Alignment>()
  for figure in Figure.all {
    for stone in Stone.all {
      found += Feast.all.filter_map(feast => alignment_on(feast, figure, stone))
    }
  }

  found
}

// The time on a feast when a figure's heart crosses a stone, if it does.
fn alignment_on(feast: Feast, figure: Figure, stone: Stone) -> Alignment? {
  window = windows.plane_of(figure)
  time = Time { day: feast.day, minute: sun.minute_nearest(window.origin - stone.center) }
  beam = try light.beam_through(window, time)
  if sun.altitude(time) < least_altitude { return none }
  if beam.slant() < least_slant_on_glass { return none }
  if -beam.travel.dot(stone.facing) < least_slant_on_stone { return none }

  // Most beams go nowhere near the stone, which is quick to see without following them.
  if (stone.plane().crossing(window.origin, beam.travel) - stone.center).length() > 1.0 {
    return none
  }

  if stays_on(figure, stone, time) { Alignment { figure, stone, time } } else { none }
}

// A figure that only clips a stone's edge would be too easy to miss with the dial.
fn stays_on(figure: Figure, stone: Stone, time: Time) -> Bool {
  [0, -2, 2].all(shift => {
    stone_under(figure, Time { ..time, minute: calendar.wrap_minute(time.minute + shift) }) == stone
  })
}
