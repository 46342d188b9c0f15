import ./chapel
import ./dates { time_of }
import ./space { Spot, spot }
import ./sun
import ./survey { all_riddles }

test "in every riddle, single rays from all over the figure get through" {
  set_time_limit(120s)
  grid = List.filled_by(400, i => spot(F64(i % 20) - 9.5, F64(i / 20) - 9.5) * 0.06)
  for riddle in all_riddles() {
    outline = riddle.figure.outline()
    leaves = ivy.vine_on(riddle.figure).leaves_on(riddle.time.day)
    for ray in outline + grid.filter(at => polygon.contains(outline, at)) {
      expect not ivy.is_under(leaves, ray)
      start = windows.plane_of(riddle.figure).point_at(ray)
      hit = chapel.first_hit(start, -sun.direction(riddle.time)) else panic("the room is closed")
      expect hit.part == riddle.stone.part or riddle.stone.plane().height_of(hit.at) < 0.0

      // No lid or ledge of the stone's own part is in the way either.
      expect hit.part == :steps or riddle.stone.plane().height_of(hit.at) < 1e-6
    }
  }
}

test "a figure whose heart is on the stone is still obstructed if a pillar or a leaf clips it" {
  (figure, stone, time) = each(
    (Figure.bird, Stone.floor_southwest, time_of("6 April", "9:18")),
    (Figure.fish, Stone.floor_southwest, time_of("2 May", "11:42")),
  )
  expect stone_under(figure, time) == stone
  expect not is_unobstructed(figure, stone, time)
}

// Whether a leaf or any stonework stops one ray before it's level with the stone. Only a stone in
// the steps is let off, and only for the steps.
fn is_stopped(ray: Spot, figure: Figure, stone: Stone, time: Time) -> Bool {
  start = windows.plane_of(figure).point_at(ray)
  hit = chapel.first_hit(start, -sun.direction(time)) else panic("the room is closed")
  is_draped = hit.part == :steps and stone.part == :steps
  ivy.is_under(ivy.vine_on(figure).leaves_on(time.day), ray)
    or (not is_draped and stone.plane().height_of(hit.at) > 1e-6)
}

// The claim on Riddle is only as good as this check, and today's riddles are few of its cases.
test "on any day, the check refuses an alignment if a single ray of the figure is stopped" {
  set_time_limit(120s)
  var passed = 0, stopped = 0
  for figure in Figure.all {
    outline = figure.outline()
    for stone in Stone.all {
      nearest = sun.minute_nearest(windows.plane_of(figure).origin - stone.center)
      for i in 0..365 * 3 {
        time = Time { day: i / 3, minute: calendar.wrap_minute(nearest + 6 * (i % 3 - 1)) }
        if stone_under(figure, time) != stone { continue }
        if outline.any(ray => is_stopped(ray, figure, stone, time)) {
          stopped += 1
          expect not is_unobstructed(figure, stone, time)
        } else if is_unobstructed(figure, stone, time) {
          passed += 1
        }
      }
    }
  }

  expect passed > 100 and stopped > 100
}
