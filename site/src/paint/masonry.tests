test "every marked stone is drawn, on just one face" {
  masonry = Masonry()
  facings = masonry.shell + masonry.blocks.flat_map(block => block)
  drawn = facings.flat_map(facing => facing.marked)
  expect Stone.all.all(stone => drawn.count(other => other == stone) == 1)
}
