import ./visitor { on_arrival }

fn watching(stone: Stone) -> Visitor { visitor.facing(stone, (stone.center + stone.facing).xy()) }

test "any chain can be followed to its end, one stone at a time" (seed: Int) {
  set_time_limit(120s)
  var quest = Quest(seed, 0)
  expect quest.riddles[0].stone.part == :steps
  for i, figure in Figure.all {
    riddle = quest.current() else panic("the chain ended early")
    expect riddle.figure == figure
    expect quest.witness(riddle.time, watching(riddle.stone)) == riddle.stone
    expect Stone.all.count(stone => quest.is_open(stone)) == i + 1
    expect quest == Quest(seed, i + 1)
  }

  expect quest.current() is none
}

test "a later riddle can't be answered early, nor the first from afar" {
  var quest = Quest(1, 0)
  for later in copy quest.riddles[1..] {
    expect quest.witness(later.time, watching(later.stone)) is none
  }

  first_time = quest.riddles[0].time
  expect quest.witness(first_time, on_arrival) is none
}

test "in the first chain, the bird opens her stone on any day, and the rest only when it fits" {
  (figure, stone, day, hour, minute, opens) = each(
    (Figure.bird, Stone.second_step, 260, 15, 0, true),    // 18 September
    (Figure.fish, Stone.tomb, 33, 12, 0, true),            // The day after Candlemas
    (Figure.hare, Stone.floor_by_door, 82, 12, 7, false),  // 24 March
    (Figure.hare, Stone.floor_by_door, 83, 12, 7, true),
    (Figure.key, Stone.north_wall, 12, 11, 10, false),    // 13 January
    (Figure.key, Stone.east_pillar, 354, 10, 22, false),  // 21 December
    (Figure.key, Stone.east_pillar, 19, 10, 22, true),    // 20 January
    (Figure.key, Stone.east_pillar, 12, 10, 29, true),
    (Figure.key, Stone.east_pillar, 12, 10, 30, false),
    (Figure.crown, Stone.north_wall, 271, 9, 18, true),   // 29 September
    (Figure.star, Stone.first_step, 232, 16, 48, false),  // 21 August
    (Figure.star, Stone.floor_east, 212, 16, 47, true),   // 1 August
    (Figure.moon, Stone.west_wall, 138, 5, 37, true),     // 19 May
  )

  time = Time { day, minute: hour * 60 + minute }
  var quest = Quest(842, Int(figure))
  expect stone_under(figure, time) == stone
  expect quest.witness(time, watching(stone)) == if opens { some(stone) } else { none }
}

test "different seeds give different chains" {
  chains = List.filled_by(20, seed => Quest(seed, 0).riddles.map(riddle => riddle.stone))
  expect Set.of(chains).size > 15
}

// A save holds only a seed. If this fails, returning visitors will find other stones open.
test "a saved seed keeps its chain" {
  expect stones_and_days(842) == [
    (:second_step, 83), (:tomb, 32), (:floor_by_door, 83), (:east_pillar, 12), (:north_wall, 271),
    (:floor_east, 212), (:west_wall, 138),
  ]
  expect stones_and_days(0) == [
    (:third_step, 243), (:floor_middle, 83), (:west_pillar, 32), (:east_pillar, 354),
    (:first_step, 138), (:floor_north, 212), (:east_wall, 138),
  ]
  expect stones_and_days(999_999_999) == [
    (:third_step, 243), (:west_pillar, 32), (:floor_by_door, 83), (:north_wall, 12),
    (:floor_middle, 212), (:floor_east, 212), (:east_wall, 138),
  ]
}

fn stones_and_days(seed: Int) -> List<(Stone, Int)> {
  Quest(seed, 0).riddles.map(riddle => (riddle.stone, Int(riddle.time.day)))
}
