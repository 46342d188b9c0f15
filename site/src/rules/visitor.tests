expect can_stand(on_arrival.at)

test "she slides along a wall, and stops at a pillar" {
  var visitor = Visitor { ..on_arrival, at: spot(8.0, -4.5) }
  visitor.step(spot(0.25, -0.25))
  expect visitor.at == spot(8.25, -4.5)
  for _ in 0..20 { visitor.step(spot(0.0, 0.25)) }
  expect visitor.at == spot(8.25, -3.5)
}

test "she watches a stone only from near by, facing it, with nothing between" {
  near = facing(:middle_pillar, spot(8.0, -1.0))
  expect near.is_watching(:middle_pillar)
  expect not Visitor { ..near, yaw: near.yaw + 0.7 }.is_watching(:middle_pillar)
  expect not facing(:middle_pillar, spot(4.0, -1.0)).is_watching(:middle_pillar)
  expect not facing(:middle_pillar, spot(8.0, 4.0)).is_watching(:middle_pillar)
}

test "her eyes rise with the steps" {
  (x, height) = each((13.0, 1.85), (14.0, 1.95), (16.5, 2.45))
  expect Visitor { ..on_arrival, at: spot(x, 0.0) }.eye().z.is_near(height, 1e-9)
}
