test "each stone lies flush in the part that it names, in the open, and apart from the others" {
  stone = each(Stone.all)
  for corner in stone.outline() + [spot(0.0, 0.0)] {
    above = stone.plane().point_at(corner * 0.999) + stone.facing * 0.5
    hit = chapel.first_hit(above, -stone.facing) else panic("there's nothing there")
    expect hit.part == stone.part and struck_by(hit) == stone
  }
}

test "no two stones have the same name" {
  expect Set.of(Stone.all.map(stone => stone.title())).size == Stone.all.size
}

test "a stone ends at its edges, and has no depth" {
  stone = each(Stone.all)
  beyond = [spot(1.01, 0.0), spot(-1.01, 0.0), spot(0.0, 1.01), spot(0.0, -1.01)]
  beside = stone.plane().place(beyond.map(at => at.times(stone.extent())))
  for at in beside + [stone.center + stone.facing * 0.01, stone.center - stone.facing * 0.01] {
    expect struck_by(Hit { part: stone.part, at, distance: 1.0 }) is none
  }
}

test "the floor just beside a stone isn't the stone" {
  expect struck_by(Hit { part: :floor, at: point(7.5, -0.1, 0.0), distance: 1.0 }) is none
}
