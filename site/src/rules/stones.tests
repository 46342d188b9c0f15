test "each stone lies flush in the part that it names, in the open, and apart from the others" {
  stone = each(Stone.all)
  for corner in stone.outline() + [spot(0.0, 0.0)] {
    above = stone.plane().point_at(corner * 0.999) + stone.facing * 0.5
    hit = chapel.first_hit(above, -stone.facing) else panic("there's nothing there")
    expect hit.part == stone.part and struck_by(hit) == stone
  }
}

test "no two stones have the same name" {
  expect Set.of(Stone.all.map(stone => stone.title())).size == Stone.all.size
}

test "the floor just beside a stone isn't the stone" {
  expect struck_by(Hit { part: :floor, at: point(7.5, -0.1, 0.0), distance: 1.0 }) is none
}
