import ./dates { day_of, time_of }
import ./space { point, spot }

fn hit_of(figure: Figure, date: Str, clock: Str) -> Hit {
  :lands(hit) = fate(figure, time_of(date, clock)) else panic("the figure isn't lit")
  hit
}

// The bird is 4 m up the south wall, and the noon sun is 61.44° high in June and 14.56° in
// December.
test "at noon the bird is on the floor in June, and on the north wall in December" {
  expect (hit_of(:bird, "21 June", "12:00").at - point(10.0, -5.0 + 2.177, 0.0)).length() < 0.01
  expect (hit_of(:bird, "21 December", "12:00").at - point(10.0, 5.0, 4.0 - 2.597)).length() < 0.01
}

test "the light moves east as the sun moves west" {
  expect hit_of(:bird, "25 March", "11:00").at.x < 10.0 < hit_of(:bird, "25 March", "13:00").at.x
}

test "night, the wall, a pillar and the ivy each stop a figure" {
  expect fate(:bird, time_of("25 March", "23:00")) == :sun_is_down
  expect fate(:star, time_of("25 March", "9:00")) == :window_in_shade
  expect hit_of(:bird, "25 March", "10:00").part == :pillar(3)
  expect fate(:hare, time_of("20 July", "12:00")) == :behind_ivy
}

test "the moon, in the north wall, gets the sun only in the light half of the year" {
  expect fate(:moon, time_of("24 June", "5:00")) is :lands(_)
  for hour in 0..24 {
    expect fate(:moon, time_of("2 February", "{hour}:00")) is not :lands(_)
  }
}

test "all the light that comes in lands somewhere, and only once" (time: Time) {
  for opening in windows.openings {
    beam = beam_through(opening.plane, time) else continue
    shapes = beam.landings(opening.outline).flat_map(landing => landing.shapes)
    expect shapes.sum(shape => polygon.area(shape)).is_near(polygon.area(opening.outline), 1e-3)
  }
}

// The color that the pools paint at a point, as the picture would show it.
fn painted_at(lit: [Pool], target: Point) -> Tint? {
  for pool in lit {
    if pool.plane.height_of(target).abs() > 1e-6 { continue }
    top = pool.patches.last_where(patch => patch.shapes.any(shape => {
      polygon.contains(shape.map(corner => pool.plane.spot_of(corner)), pool.plane.spot_of(target))
    })) else continue

    return if top.tint == :lead { none } else { top.tint }
  }

  none
}

test "the pools agree with rays that are followed one at a time" (time: Time) {
  set_time_limit(120s)
  for opening in windows.openings {
    lit = pools_from(opening, time)
    beam = beam_through(opening.plane, time) else {
      expect lit.is_empty()
      continue
    }

    leaves = leaves_over(opening, time)
    for i in 0..60 {
      // These odd numbers keep the rays off the seams between panes, where either color is right.
      from = spot(0.2713 * F64(i % 6) - 0.7019, 0.3571 * F64(i / 6) - 1.5123)
      if not polygon.contains(opening.outline, from) { continue }
      start = opening.plane.point_at(from)
      hit = chapel.first_hit(start, beam.travel) else panic("the room is closed")
      expected = if ivy.is_under(leaves, from) { none } else { opening.tint_at(from) }
      expect painted_at(lit, hit.at) == expected

      // Whatever the ray would have reached next is in shadow.
      if chapel.first_hit(hit.at + beam.travel * 1e-3, beam.travel) is some(behind) {
        expect painted_at(lit, behind.at) is none
      }
    }
  }
}

test "a leaf over its heart stops a figure, though most of its outline is still clear" {
  (figure, day) = each((Figure.fish, day_of("13 May")), (Figure.hare, day_of("19 May")))
  (leaves, outline) = (ivy.vine_on(figure).leaves_on(day), figure.outline())
  expect outline.count(corner => ivy.is_under(leaves, corner)) * 2 <= outline.size
  expect fate(figure, Time { day, minute: 12 * 60 }) == :behind_ivy
  expect fate(figure, Time { day: day - 1, minute: 12 * 60 }) is :lands(_)
}

// Stones open by `fate`, and the picture is made from the pools, so the two have to agree.
test "on every day, a figure is said to land just when its color is painted there" {
  set_time_limit(120s)
  opening = each(windows.openings)
  figure = opening.figure else return
  hour = match figure {
    :moon => 5
    :crown => 9
    :star => 15
    else => 12
  }

  for day in 0..365 {
    time = Time { day, minute: hour * 60 + 7 }
    beam = beam_through(opening.plane, time) else continue
    hit = chapel.first_hit(opening.plane.origin, beam.travel) else panic("the room is closed")
    is_painted = painted_at(pools_from(opening, time), hit.at) == figure.tint
    expect fate(figure, time) == if is_painted { Fate.lands(hit) } else { :behind_ivy }
  }
}

// Whether a point of the shell is in any pane, be it glass, lead or thin air.
fn is_in_a_pane(at: Point) -> Bool {
  windows.openings.any(opening => {
    opening.plane.height_of(at).abs() < 1e-6
      and opening.panes.any(pane => polygon.contains(pane.shape, opening.plane.spot_of(at)))
  })
}

// The caption, the plan and the chalk all go by `fate`.
test "all year round, a figure that gets in lands just when there's stone to stop it" {
  set_time_limit(120s)
  figure = each(Figure.all)
  for i in 0..37 * 288 {
    time = Time { day: i / 288 * 10, minute: i % 288 * 5 }
    beam = beam_through(windows.plane_of(figure), time) else continue
    if ivy.hides(figure, time.day) { continue }
    hit = chapel.first_hit(beam.source.origin, beam.travel) else panic("the room is closed")
    expect (fate(figure, time) is :lands(_)) == not is_in_a_pane(hit.at)
  }
}
