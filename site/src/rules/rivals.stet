// The search for rivals: other stones that a riddle's clue would fit, at any time of the year.
import ./alignment { stone_under }
import ./calendar { Day, Minute, Time, days_in_year, minutes_in_day }
import ./clues { Clue }
import ./glass { Figure }
import ./polygon
import ./stones { Stone }
import ./sun
import ./windows

// That a figure is only ever on a stone in `minutes_aimed_at` is a fact of geometry, and is tested.
pub spec fn rules_out_the_rest(figure: Figure, stone: Stone, clue: Clue) -> Bool {
  every day in 0..days_in_year { rules_out_on(day, figure, stone, clue) }
}

spec fn rules_out_on(day: Day, figure: Figure, stone: Stone, clue: Clue) -> Bool {
  every other: Stone {
    every minute in minutes_aimed_at(figure, other, day) {
      time = Time { day, minute }
      if stone_under(figure, time) == other and clue.allows(other, time) { other == stone }
    }
  }
}

// Whether any other stone has a moment that fits.
pub fn has_rival(figure: Figure, stone: Stone, clue: Clue) -> Bool {
  claim result != rules_out_the_rest(figure, stone, clue)

  for day in 0..days_in_year {
    invariant every earlier in 0..day { rules_out_on(earlier, figure, stone, clue) }

    if not clue.days.has(day) { continue }
    if Stone.all.any(other => other != stone and fits_on(day, figure, other, clue)) { return true }
  }

  false
}

fn fits_on(day: Day, figure: Figure, stone: Stone, clue: Clue) -> Bool {
  minutes_aimed_at(figure, stone, day).any(minute => {
    time = Time { day, minute }
    clue.allows(stone, time) and stone_under(figure, time) == stone
  })
}

// The minutes when a figure's ray would strike a stone if nothing stopped it. Following only those
// rays makes it quick to search a whole season.
fn minutes_aimed_at(figure: Figure, stone: Stone, day: Day) -> List<Minute> {
  (heart, reach) = (windows.plane_of(figure).origin, stone.extent().length() + 0.01)
  nearest = sun.minute_nearest(heart - stone.center)
  var aimed = List<Minute>()

  // The ray only gets farther from the stone on either side of its nearest minute.
  for (start, way) in [(nearest, 1), (nearest - 1, -1)] {
    for count in 0..minutes_in_day / 2 {
      minute = calendar.wrap_minute(start + way * count)
      to_sun = sun.direction(Time { day, minute })
      if (heart - stone.center).cross(to_sun).length() > reach { break }
      plane = stone.plane()
      if polygon.contains(stone.outline(), plane.spot_of(plane.crossing(heart, to_sun))) {
        aimed.push(minute)
      }
    }
  }

  aimed
}
