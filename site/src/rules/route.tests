import ./chapel

fn follow(take walk: Walk, edit walker: Visitor) {
  var frames = 0
  while walk.advance(edit walker, 0.05) {
    frames += 1
    expect frames < 200
    expect chapel.blocks.all(block => {
      block.part is :steps | :arch or block.solid.distance_on_plan(walker.at) > 0.35
    })
  }
}

test "from anywhere, a walk to a stone goes round things and ends watching it" (
  x: u8,
  y: i8,
  stone: Stone,
) {
  set_time_limit(120s)
  var walker = Visitor { at: spot(0.4 + F64(x) / 14.9, F64(y) / 27.9), yaw: 0.0, pitch: 0.0 }
  if not can_stand(walker.at) { return }
  follow(to_stone(walker.at, stone), edit walker)
  expect walker.is_watching(stone)
}

test "every stone can be watched by walking from where she starts" {
  stone = each(Stone.all)
  var walker = visitor.on_arrival
  follow(to_stone(walker.at, stone), edit walker)
  expect walker.is_watching(stone)
}

test "a walk into a pillar ends beside it" {
  var walker = visitor.on_arrival
  follow(to_spot(walker.at, spot(8.0, 2.4)), edit walker)
  expect 1.0 < (walker.at - spot(8.0, 2.4)).length() < 1.5
}
