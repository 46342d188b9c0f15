import ./visitor { on_arrival }

fn watching(stone: Stone) -> Visitor { visitor.facing(stone, (stone.center + stone.facing).xy()) }

test "any chain can be followed to its end, one stone at a time" (seed: Int) {
  set_time_limit(120s)
  var quest = Quest(seed, 0)
  expect quest.riddles[0].stone.part == :steps
  for i, figure in Figure.all {
    riddle = quest.current() else panic("the chain ended early")
    expect riddle.figure == figure
    expect quest.witness(riddle.time, watching(riddle.stone)) == riddle.stone
    expect Stone.all.count(stone => quest.is_open(stone)) == i + 1
    expect quest == Quest(seed, i + 1)
  }

  expect quest.current() is none
}

test "a later riddle can't be answered early, nor the first from afar" {
  var quest = Quest(1, 0)
  for later in copy quest.riddles[1..] {
    expect quest.witness(later.time, watching(later.stone)) is none
  }

  first_time = quest.riddles[0].time
  expect quest.witness(first_time, on_arrival) is none
}

test "different seeds give different chains" {
  chains = List.filled_by(20, seed => Quest(seed, 0).riddles.map(riddle => riddle.stone))
  expect Set.of(chains).size > 15
}
