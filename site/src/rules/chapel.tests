fn part_met(from: Point, direction: Point) -> Part? { first_hit(from, direction)?.part }

test "every block is inside the room, and has flat faces" {
  for block in blocks {
    for face in block.solid.faces {
      expect polygon.area(face.outline) > 0.0
      for corner in face.corners {
        expect shell.all(surface => surface.face.plane.height_of(corner) > -1e-9)
        expect block.solid.faces.all(other => other.plane.height_of(corner) < 1e-9)
      }
    }
  }
}

test "a ray stops at the first thing in its way" {
  expect part_met(point(1.0, 0.0, 0.1), east) == some(:steps)
  expect part_met(point(1.0, 0.0, 1.0), east) == some(:altar)
  expect part_met(point(1.0, 0.0, 2.0), east) == some(:wall(:east))
  expect part_met(point(1.0, -2.4, 2.0), east) == some(:pillar(1))
  expect part_met(point(4.0, 1.0, 2.0), zenith) == some(:arch)
  expect part_met(point(12.0, -1.0, 2.0), zenith) == some(:roof)
}

test "no ray gets out of the room" (around: u16, upward: i8) {
  level = heading(F64(around) + 0.1)
  direction = point(level.x, level.y, F64(upward) / 40.0).normalize_or_zero()
  expect first_hit(point(6.1, 0.3, 1.7), direction) is not none
}

test "a pillar hides what's behind it, but one can see over the fallen one" {
  expect not is_in_sight(point(8.0, 0.0, 2.0), point(8.0, -5.0, 2.0))
  expect is_in_sight(point(12.0, 0.0, 2.0), point(12.0, -5.0, 2.0))
}

expect ground_height(spot(13.9, 0.0)) == 0.0 and ground_height(spot(15.0, 3.0)) == 0.4

// The pillar's south face is at y = 1.94.
test "a point on a face is in sight, and one just behind it isn't" {
  expect is_in_sight(point(8.0, 0.0, 2.0), point(8.0, 1.94, 2.0))
  expect not is_in_sight(point(8.0, 0.0, 2.0), point(8.0, 1.96, 2.0))
}
