import ../paint/camera { Camera }
import ./chapel
import ./polygon

fn follow(take walk: Walk, edit walker: Visitor) {
  var frames = 0
  while walk.advance(edit walker, 0.05) {
    // She can't follow a walk through stone, so one that went there would leave her far behind.
    expect (walk.at - walker.at).length() < 0.25
    frames += 1
    expect frames < 200
    expect chapel.blocks.all(block => {
      block.part is :steps | :arch or block.solid.distance_on_plan(walker.at) > 0.35
    })
  }
}

// The points of a square grid, from -1 to 1.
const grid: List<Spot> = List.filled_by(121, i => spot(F64(i % 11 - 5), F64(i / 11 - 5)) / 5.0)

// She's watching the stone, and all of it is in the picture and in sight. Things that stand nearer
// than it may frame it, but take up no more than a quarter of a square picture.
fn expect_good_view(walker: Visitor, stone: Stone) {
  expect walker.is_watching(stone)
  (lens, screen) = (Camera(walker, spot(2.0, 2.0)), polygon.rectangle(0.0, 0.0, 2.0, 2.0))
  for at in stone.plane().place(grid.map(share => share.times(stone.extent()))) {
    expect chapel.is_in_sight(lens.eye, at)
    expect lens.pixel(at) is some(pixel) and polygon.contains(screen, pixel)
  }

  seen = grid.filter_map(at => chapel.first_hit(lens.eye, lens.ray_through(at * 0.91 + 1.0)))
  nearer = seen.filter(hit => hit.distance < (stone.center - lens.eye).length())
  expect nearer.count(hit => not [stone.part, :floor, :steps].has(hit.part)) <= grid.size / 4
}

test "from anywhere, a walk to a stone goes round things and ends with a good view" (
  x: u8,
  y: i8,
  stone: Stone,
) {
  set_time_limit(120s)
  start = spot(0.4 + F64(x) / 14.9, F64(y) / 27.9)
  if not can_stand(start) { return }
  var walker = Visitor(start)
  follow(to_stone(walker.at, stone), edit walker)
  expect_good_view(walker, stone)
}

test "every stone can be seen whole by walking from where she starts" {
  stone = each(Stone.all)
  var walker = visitor.on_arrival
  follow(to_stone(walker.at, stone), edit walker)
  expect_good_view(walker, stone)
}

// She stays where she is if that will do, and no foothold is better placed.
test "a walk that starts close to a stone ends with a good view too" {
  set_time_limit(120s)
  stone = each(Stone.all)
  for offset in grid {
    start = viewpoint(stone) + offset * 0.8
    if not can_stand(start) { continue }
    var walker = Visitor(start)
    follow(to_stone(start, stone), edit walker)
    expect_good_view(walker, stone)
  }
}

test "a walk into a pillar ends beside it" {
  var walker = visitor.on_arrival
  follow(to_spot(walker.at, spot(8.0, 2.4)), edit walker)
  expect 1.0 < (walker.at - spot(8.0, 2.4)).length() < 1.5
}

test "a walk that shaves a pillar's corner neither takes her with it nor leaves her stuck" {
  var walker = Visitor(spot(6.8, 1.86)), walk = to_spot(walker.at, spot(7.5, 1.0)), waits = 0
  while walk.advance(edit walker, 0.002) {
    if not can_stand(walk.at) { waits += 1 }
    expect can_stand(walker.at) and (walk.at - walker.at).length() < 0.1
  }

  expect waits > 0 and walker.at == spot(7.5, 1.0)
}

test "a walk to a spot where there's room ends on that spot" (from: u16, to: u16) {
  (start, goal) = (footholds[from % footholds.size], footholds[to % footholds.size])
  var walker = Visitor(start)
  follow(to_spot(start, goal), edit walker)
  expect walker.at == goal
}

test "a click gets her out of the gap between the font and its pillar" {
  var walker = Visitor(spot(2.8, 1.5))
  for _ in 0..12 { walker.step(spot(0.0, 0.1)) }
  expect (walker.at - spot(2.8, 2.7)).length() < 1e-9
  follow(to_stone(walker.at, :altar), edit walker)
  expect walker.is_watching(:altar)
}

// These were a pocket in the rubble and a slot behind it, which no click could lead out of.
expect not can_stand(spot(12.08, -3.44)) and not can_stand(spot(12.615, -4.588))

test "wherever she can stand, there's a way onto the grid, and the grid is all joined up" {
  set_time_limit(120s)
  expect flood(visitor.on_arrival.at).size == 1 + footholds.size

  // The outermost of these are within a millimeter of where she slides along the walls.
  every_5_cm = List.filled_by(
    345 * 185,
    i => spot(9.0, 0.0) + spot(F64(i % 345 - 172), F64(i / 345 - 92)) * 0.049999,
  )
  stranded = every_5_cm.filter(can_stand).filter(from => {
    not footholds.any(at => (at - from).length() <= longest_first_leg and is_clear(from, at))
  })

  expect stranded == []
}
