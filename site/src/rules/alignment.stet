// When a figure's light marks a stone, and the riddles that are made of those times.
import ./calendar { Day, Feast, Minute, Time, days_in_year, minutes_in_day }
import ./clues { Clue }
import ./glass { Figure }
import ./ivy
import ./light { Beam, Landing }
import ./stones { Stone }
import ./sun
import ./windows
import ./polygon

// A riddle never needs a sun that's so low, or so slanting, that the figure is dim or smeared.
const least_altitude = 5.0
const least_slant_on_glass = 0.25
const least_slant_on_stone = 0.35

// The stone that a figure's heart is resting on.
pub fn stone_under(figure: Figure, time: Time) -> Stone? {
  :lands(hit) = light.fate(figure, time) else return none
  stones.struck_by(hit)
}

// Whether the figure's heart is on the stone, and no leaf or other stonework takes any of its light
// on the way.
pub fn is_unobstructed(figure: Figure, stone: Stone, time: Time) -> Bool {
  if stone_under(figure, time) != stone { return false }
  beam = light.beam_through(windows.plane_of(figure), time) else return false
  ivy.is_clear_of(figure, time.day)
    and not beam.landings(glass.figure_bounds)
      .any(landing => intercepts(landing, beam, figure, stone))
}

// A figure may drape over the steps that its stone is in, or spill past a pillar's sides. What
// counts against it is something else that catches its light first.
fn intercepts(landing: Landing, beam: Beam, figure: Figure, stone: Stone) -> Bool {
  if landing.part == :steps and stone.part == :steps { return false }

  // The stone's own lid or ledge may take the margin round the figure, but none of the figure.
  caught = if landing.part == stone.part {
    landing.shapes.filter_map(shape => polygon.overlap(figure.outline(), shape))
  } else {
    landing.shapes
  }

  caught.any(shape => {
    shape.any(ray => beam.depth(ray, landing.plane) < beam.depth(ray, stone.plane()) - 1e-6)
  })
}

pub data Alignment { figure: Figure, stone: Stone, time: Time }

// Only this file can make a riddle, so there's none anywhere that hasn't been checked.
pub type Riddle {
  pub readonly figure: Figure,
  pub readonly stone: Stone,
  pub readonly time: Time,
  pub readonly clue: Clue,
}
  claim is_unobstructed(@figure, @stone, @time)
  // These hold the check itself to account, so that it can't stop looking at the stone or the ivy.
  claim stone_under(@figure, @time) == @stone
  claim every leaf in ivy.vine_on(@figure).leaves_on(@time.day) {
    polygon.overlap(leaf, glass.figure_bounds) is none
  }
  // The builder's time fits the verse, and from the hare on, no other stone ever does.
  claim @clue.allows(@stone, @time)
  claim @figure is :bird | :fish or rules_out_the_rest(@figure, @stone, @clue)

// That a figure is only ever on a stone in `minutes_aimed_at` is a fact of geometry, and is tested.
spec fn rules_out_the_rest(figure: Figure, stone: Stone, clue: Clue) -> Bool {
  every day in 0..days_in_year { rules_out_on(day, figure, stone, clue) }
}

spec fn rules_out_on(day: Day, figure: Figure, stone: Stone, clue: Clue) -> Bool {
  every other: Stone {
    every minute in minutes_aimed_at(figure, other, day) {
      time = Time { day, minute }
      if stone_under(figure, time) == other and clue.allows(other, time) { other == stone }
    }
  }
}

pub fn Riddle.checked(alignment: Alignment) -> Riddle? {
  Alignment { figure, stone, time } = alignment
  if not is_unobstructed(figure, stone, time) { return none }
  Riddle { figure, stone, time, clue: try clue_for(figure, stone, time) }
}

// Whether the figure is on its stone at a moment that fits. In a lesson, any moment does.
pub fn Riddle.is_answered_at(self, time: Time) -> Bool {
  stone_under(@figure, time) == @stone and (clues.is_lesson(@figure) or @clue.allows(@stone, time))
}

// The loosest clue that leaves no doubt about the stone.
fn clue_for(figure: Figure, stone: Stone, time: Time) -> Clue? {
  claim if result is some(clue) { clue.allows(stone, time) }
  claim if result is some(clue) {
    figure is :bird | :fish or rules_out_the_rest(figure, stone, clue)
  }

  feast = try calendar.feast_on(time.day)
  loosest = clues.least(figure, feast, time.minute)
  if clues.is_lesson(figure) { return loosest }
  clues.ever_closer(loosest, stone, feast, time.minute)
    .first_where(clue => not has_rival(figure, stone, clue))
}

// Whether any other stone has a moment that fits.
fn has_rival(figure: Figure, stone: Stone, clue: Clue) -> Bool {
  claim result != rules_out_the_rest(figure, stone, clue)

  for day in 0..days_in_year {
    invariant every earlier in 0..day { rules_out_on(earlier, figure, stone, clue) }

    if not clue.days.has(day) { continue }
    if Stone.all.any(other => other != stone and fits_on(day, figure, other, clue)) { return true }
  }

  false
}

fn fits_on(day: Day, figure: Figure, stone: Stone, clue: Clue) -> Bool {
  minutes_aimed_at(figure, stone, day).any(minute => {
    time = Time { day, minute }
    clue.allows(stone, time) and stone_under(figure, time) == stone
  })
}

// The minutes when a figure's ray would strike a stone if nothing stopped it. Following only those
// rays makes it quick to search a whole season.
fn minutes_aimed_at(figure: Figure, stone: Stone, day: Day) -> List<Minute> {
  (heart, reach) = (windows.plane_of(figure).origin, stone.extent().length() + 0.01)
  nearest = sun.minute_nearest(heart - stone.center)
  var aimed = List<Minute>()

  // The ray only gets farther from the stone on either side of its nearest minute.
  for (start, way) in [(nearest, 1), (nearest - 1, -1)] {
    for count in 0..minutes_in_day / 2 {
      minute = calendar.wrap_minute(start + way * count)
      to_sun = sun.direction(Time { day, minute })
      if (heart - stone.center).cross(to_sun).length() > reach { break }
      plane = stone.plane()
      if polygon.contains(stone.outline(), plane.spot_of(plane.crossing(heart, to_sun))) {
        aimed.push(minute)
      }
    }
  }

  aimed
}

// The time on a feast when a figure's heart crosses a stone, if it does.
fn alignment_on(feast: Feast, figure: Figure, stone: Stone) -> Alignment? {
  window = windows.plane_of(figure)
  time = Time { day: feast.day, minute: sun.minute_nearest(window.origin - stone.center) }
  beam = try light.beam_through(window, time)
  if sun.altitude(time) < least_altitude { return none }
  if beam.slant() < least_slant_on_glass { return none }
  if -beam.travel.dot(stone.facing) < least_slant_on_stone { return none }

  // Most beams go nowhere near the stone, which is quick to see without following them.
  if (stone.plane().crossing(window.origin, beam.travel) - stone.center).length() > 1.0 {
    return none
  }

  if lingers(figure, stone, time) { Alignment { figure, stone, time } } else { none }
}

// A figure that only clips a stone's edge would be too easy to miss with the dial.
fn lingers(figure: Figure, stone: Stone, time: Time) -> Bool {
  [0, -2, 2].all(shift => {
    stone_under(figure, Time { ..time, minute: calendar.wrap_minute(time.minute + shift) }) == stone
  })
}

// Every alignment that falls on a feast. Some are partly obstructed, and won't make riddles.
pub fn survey() -> List<Alignment> {
  var found = List<Alignment>()
  for figure in Figure.all {
    for stone in Stone.all {
      found += Feast.all.filter_map(feast => alignment_on(feast, figure, stone))
    }
  }

  found
}
