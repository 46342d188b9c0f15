import ./chapel
import ./polygon
import ./space { spot }

const lady_day_afternoon = Time { day: 83, minute: 14 * 60 + 55 }

fn riddle_for(figure: Figure, stone: Stone, feast: Feast) -> Riddle? {
  Riddle.checked(try alignment_on(feast, figure, stone))
}

fn all_riddles() -> List<Riddle> { survey().filter_map(found => Riddle.checked(found)) }

test "the bird lands on the second step on the afternoon of Lady Day" {
  expect riddle_for(:bird, :second_step, :lady_day)?.time == lady_day_afternoon
  expect riddle_for(:bird, :second_step, :midsummer) is none
  expect stone_under(:bird, Time { day: 83, minute: 14 * 60 + 30 }) is none
}

test "the same sun makes a riddle in April, but not behind September's ivy" {
  expect riddle_for(:fish, :floor_southwest, :george) is not none
  expect riddle_for(:fish, :floor_southwest, :giles) is none
}

test "every figure and every stone is in some riddle" {
  riddles = all_riddles()
  expect Figure.all.filter(figure => not riddles.any(riddle => riddle.figure == figure)) == []
  expect Stone.all.filter(stone => not riddles.any(riddle => riddle.stone == stone)) == []
}

test "in every riddle, single rays from all over the figure get through" {
  set_time_limit(120s)
  grid = List.filled_by(400, i => spot(F64(i % 20) - 9.5, F64(i / 20) - 9.5) * 0.06)
  for riddle in all_riddles() {
    outline = riddle.figure.outline()
    leaves = ivy.vine_on(riddle.figure).leaves_on(riddle.time.day)
    for ray in outline + grid.filter(at => polygon.contains(outline, at)) {
      expect not ivy.is_under(leaves, ray)
      start = windows.plane_of(riddle.figure).point_at(ray)
      hit = chapel.first_hit(start, -sun.direction(riddle.time)) else panic("the room is closed")
      expect hit.part == riddle.stone.part or riddle.stone.plane().height_of(hit.at) < 0.0
    }
  }
}

test "a figure whose heart is on the stone is still obstructed if a pillar or a leaf clips it" {
  (figure, stone, day, minute) = each(
    (Figure.bird, Stone.floor_southwest, 95, 558),
    (Figure.fish, Stone.floor_southwest, 121, 702),
  )
  expect stone_under(figure, Time { day, minute }) == stone
  expect not is_unobstructed(figure, stone, Time { day, minute })
}

test "every riddle's alignment lasts long enough that the dial's steps can't skip it" {
  for riddle in all_riddles() {
    for minute in riddle.time.minute - 2..=riddle.time.minute + 2 {
      expect stone_under(riddle.figure, Time { ..riddle.time, minute }) == riddle.stone
    }
  }
}
