import ./dates { date_of, time_of }
import ./glass { Figure }
import ./visitor { on_arrival }

fn watching(stone: Stone) -> Visitor { visitor.facing(stone, (stone.center + stone.facing).xy()) }

test "any chain can be followed to its end, one stone at a time" (seed: Int) {
  set_time_limit(120s)
  var quest = Quest(seed, 0)
  expect quest.riddles[0].stone.part == :steps
  for i, figure in Figure.all {
    riddle = quest.current() else panic("the chain ended early")
    expect riddle.figure == figure
    expect quest.witness(riddle.time, watching(riddle.stone)) == riddle.stone
    expect Stone.all.count(stone => quest.is_open(stone)) == i + 1
    expect quest == Quest(seed, i + 1)
  }

  expect quest.current() is none
}

test "a later riddle can't be answered early, nor the first from afar" {
  var quest = Quest(1, 0)
  for later in copy quest.riddles[1..] {
    expect quest.witness(later.time, watching(later.stone)) is none
  }

  first_time = quest.riddles[0].time
  expect quest.witness(first_time, on_arrival) is none
}

test "in the first chain, the bird opens her stone on any day, and the rest only when it fits" {
  (figure, stone, date, clock, opens) = each(
    (Figure.bird, Stone.second_step, "18 September", "15:00", true),
    (Figure.fish, Stone.tomb, "3 February", "12:00", true),  // The day after Candlemas
    (Figure.hare, Stone.floor_by_door, "24 March", "12:07", false),
    (Figure.hare, Stone.floor_by_door, "25 March", "12:07", true),
    (Figure.key, Stone.north_wall, "13 January", "11:10", false),
    (Figure.key, Stone.east_pillar, "21 December", "10:22", false),
    (Figure.key, Stone.east_pillar, "20 January", "10:22", true),
    (Figure.key, Stone.east_pillar, "13 January", "10:29", true),
    (Figure.key, Stone.east_pillar, "13 January", "10:30", false),
    (Figure.crown, Stone.north_wall, "29 September", "9:18", true),
    (Figure.star, Stone.first_step, "21 August", "16:48", false),
    (Figure.star, Stone.floor_east, "1 August", "16:47", true),
    (Figure.moon, Stone.west_wall, "19 May", "5:37", true),
  )

  time = time_of(date, clock)
  var quest = Quest(842, Int(figure))
  expect stone_under(figure, time) == stone
  expect quest.witness(time, watching(stone)) == if opens { some(stone) } else { none }
}

test "different seeds give different chains" {
  chains = List.filled_by(20, seed => Quest(seed, 0).riddles.map(riddle => riddle.stone))
  expect Set.of(chains).size > 15
}

// A save holds only a seed. If this fails, returning visitors will find other stones open.
test "a saved seed keeps its chain" {
  expect stones_and_days(842) == [
    (:second_step, "25 March"), (:tomb, "2 February"), (:floor_by_door, "25 March"),
    (:east_pillar, "13 January"), (:north_wall, "29 September"), (:floor_east, "1 August"),
    (:west_wall, "19 May"),
  ]
  expect stones_and_days(0) == [
    (:third_step, "1 September"), (:floor_middle, "25 March"), (:west_pillar, "2 February"),
    (:east_pillar, "21 December"), (:first_step, "19 May"), (:floor_north, "1 August"),
    (:east_wall, "19 May"),
  ]
  expect stones_and_days(999_999_999) == [
    (:third_step, "1 September"), (:west_pillar, "2 February"), (:floor_by_door, "25 March"),
    (:north_wall, "13 January"), (:floor_middle, "1 August"), (:floor_east, "1 August"),
    (:east_wall, "19 May"),
  ]
}

fn stones_and_days(seed: Int) -> List<(Stone, Text)> {
  Quest(seed, 0).riddles.map(riddle => (riddle.stone, date_of(riddle.time.day)))
}
