expect can_stand(on_arrival.at)

// The claim on Visitor rests on `can_stand`, which goes by boxes. This goes by faces and rays.
test "wherever she can stand, no stone but the steps is within 0.4 m of her" {
  set_time_limit(120s)
  for i in 0..73 * 41 {
    at = spot(F64(i % 73), F64(i / 73 - 20)) * 0.2513
    if not can_stand(at) { continue }
    below = chapel.first_hit(point(at.x, at.y, 4.0), point(0.0, 0.0, -1.0))?.part
    expect below is some(:floor | :steps)
    for height in [0.1, 1.1] {
      from = point(at.x, at.y, chapel.ground_height(at) + height)
      expect chapel.blocks.all(
        block => block.solid.faces.any(face => face.plane.height_of(from) > 0.0)
      )
      for eighth in 0..8 {
        way = heading(tau * F64(eighth) / 8.0)
        hit = chapel.first_hit(from, point(way.x, way.y, 0.0)) else panic("the room is closed")
        expect hit.part == :steps or hit.distance >= 0.4
      }
    }
  }
}

test "she slides along a wall, and stops at a pillar" {
  var visitor = Visitor(spot(8.0, -4.5))
  visitor.step(spot(0.25, -0.25))
  expect visitor.at == spot(8.25, -4.5)
  for _ in 0..20 { visitor.step(spot(0.0, 0.25)) }
  expect visitor.at == spot(8.25, -3.5)
}

test "she watches a stone only from near by, facing it, with nothing between" {
  near = facing(:middle_pillar, spot(8.0, -1.0))
  expect near.is_watching(:middle_pillar)
  expect not Visitor(near.at, yaw: near.yaw + 0.7, pitch: near.pitch).is_watching(:middle_pillar)
  expect not facing(:middle_pillar, spot(4.0, -1.0)).is_watching(:middle_pillar)
  expect not facing(:middle_pillar, spot(8.0, 4.0)).is_watching(:middle_pillar)
}

// The stone is in the floor at (7, -0.1), and her eyes are 1.85 m up. So they're 4.5 m from it when
// her feet are 4.102 m away.
test "she can watch from 4.5 m, and no farther" {
  expect facing(:floor_middle, spot(11.10, -0.1)).is_watching(:floor_middle)
  expect not facing(:floor_middle, spot(11.11, -0.1)).is_watching(:floor_middle)
}

test "she can watch while looking up to 35 degrees away, and no more" {
  degrees = each(-35.1, -34.9, 34.9, 35.1)
  var turned = facing(:floor_middle, spot(10.0, -0.1))
  turned.turn(0.0, degrees.to_radians())
  expect turned.is_watching(:floor_middle) == (degrees.abs() < 35.0)
}

test "she can't watch a stone that another part of the chapel hides" {
  expect facing(:floor_north, spot(7.0, 1.0)).is_watching(:floor_north)
  expect not facing(:floor_north, spot(6.5, 2.9)).is_watching(:floor_north)
}

test "her eyes rise with the steps" {
  (x, height) = each((13.0, 1.85), (14.0, 1.95), (16.5, 2.45))
  expect Visitor(spot(x, 0.0)).eye().z.is_near(height, 1e-9)
}
