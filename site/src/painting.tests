import test_tabs { BrowserTab, TestColor, css, wait }
import ./helpers {
  color_seen, enter, is_red, is_shade, lens_of, set_dials, settle, stand, store_save, walk_to,
}
import ./paint/colors
import ./rules/calendar { Time }
import ./rules/dates { time_of }
import ./rules/chapel { Hit }
import ./rules/glass { Tint }
import ./rules/ivy
import ./rules/light
import ./rules/polygon
import ./rules/route
import ./rules/space { Point, point }
import ./rules/stones { Stone }
import ./rules/visitor { Visitor, on_arrival }
import ./rules/windows

with test_tabs

// Sends her to a stone, and returns where that leaves her.
fn stand_before(tab: BrowserTab, stone: Stone) -> Visitor {
  var walker = on_arrival, walk = route.to_stone(on_arrival.at, stone)
  while walk.advance(edit walker, 0.2) {}
  walk_to(tab, stone.title())
  walker
}

// At 12:20 on 7 April the sun is 44.6° high and 7° west of south, so the light from the bird, which
// is 4 m up, falls 4.03 m north and 0.49 m east of its window.
test "the red bird is painted where the sun puts it" {
  tab = enter()
  expect is_red(color_seen(tab, on_arrival, point(10.49, -0.97, 0.0)))
  expect is_shade(color_seen(tab, on_arrival, point(12.5, -0.97, 0.0)))
}

test "light that reaches the doorway isn't painted on the view through it" {
  set_time_limit(120s)
  tab = enter()
  walker = stand_before(tab, :west_wall)

  // On 20 April at 6:37 the sun is due east, and the crown is thrown straight at the door.
  set_dials(tab, "20 April", "6:37")
  settle()
  grass = color_seen(tab, walker, point(0.0, 0.55, 0.6))
  expect grass.g > grass.r > grass.b and grass.g < 175
}

test "dust drifts, unless she has asked for less motion" {
  is_still = each(true, false)
  tab = enter(is_still: is_still)

  // The canvas is only given a size when it's drawn on.
  expect (tab.attribute(css(".dust"), "width") is none) == is_still
}

test "the fish is painted on 23 April, but under the same sun on 20 August there's only shadow" {
  set_time_limit(120s)
  tab = enter()
  walker = stand_before(tab, :floor_southwest)
  heart = point(5.6, -1.69, 0.0)
  set_dials(tab, "23 April", "11:42")
  settle()
  expect color_seen(tab, walker, heart).b > 220
  set_dials(tab, "20 August", "11:42")
  settle()
  expect is_shade(color_seen(tab, walker, heart))
}

test "an opened stone shows gold, even at night" {
  tab = enter()
  inside = Stone.floor_east.center + point(0.0, 0.08, 0.0)
  set_dials(tab, "7 April", "0:00")
  store_save(tab, 5)
  settle()
  expect is_shade(color_seen(tab, on_arrival, inside))
  store_save(tab, 6)
  settle()
  gold = color_seen(tab, on_arrival, inside)
  expect gold.r > 170 and gold.b < 80
}

// The color of the sunlight on a point, found by following one ray back to the sun.
fn sunlight_on(at: Point, time: Time) -> Tint? {
  for opening in windows.openings {
    beam = light.beam_through(opening.plane, time) else continue
    entry = opening.plane.crossing(at, beam.travel)
    on_glass = opening.plane.spot_of(entry)
    if not polygon.contains(opening.outline, on_glass) { continue }
    if not chapel.is_in_sight(entry, at) { continue }
    if ivy.is_under(light.leaves_over(opening, time), on_glass) { continue }
    return opening.tint_at(on_glass)
  }

  none
}

// The sky, the glass, a stone's brass mark, and the flowers or snow under the broken roof are
// bright without any sun, so they're `unjudged`.
type Sight = unjudged | shade | sunlit(Tint)

fn sight_of(hit: Hit, time: Time) -> Sight {
  is_opening = windows.openings.any(opening => {
    opening.plane.height_of(hit.at).abs() < 1e-6
      and polygon.contains(opening.outline, opening.plane.spot_of(hit.at))
  })

  if is_opening { return :unjudged }
  is_littered = hit.part == :floor and (hit.at.xy() - spot(12.2, -2.7)).length() < 2.2
  match sunlight_on(hit.at, time) {
    some(:night | :wine) => :unjudged  // These are no brighter than the shade.
    some(tint) => :sunlit(tint)
    none => if is_littered or stones.struck_by(hit) is not none { :unjudged } else { :shade }
  }
}

fn hit_at(lens: Camera, pixel: Spot) -> Hit {
  chapel.first_hit(lens.eye, lens.ray_through(pixel)) else panic("the room is closed")
}

// Whether there's sunlight on the next thing behind the one that a pixel shows.
fn hides_light(lens: Camera, pixel: Spot, time: Time) -> Bool {
  ray = lens.ray_through(pixel)
  behind = chapel.first_hit(hit_at(lens, pixel).at + ray * 1e-3, ray) else return false
  sight_of(behind, time) is :sunlit(_)
}

// A beam's haze can lift the shade to 120 or so, and sunlight is mostly over 200.
fn is_bright(color: TestColor) -> Bool { max(color.r, max(color.g, color.b)) >= 150 }

// Dark glass in a glancing sun is no brighter than that haze, but still has its own color.
fn looks_like(color: TestColor, tint: Tint) -> Bool {
  seen = point(F64(color.r), F64(color.g), F64(color.b))
  not is_shade(color) and seen.dominant_axis() == colors.of_tint(tint).dominant_axis()
}

test "the picture has sunlight just where rays find it, and none through stone" {
  set_time_limit(5m)
  (at, target, date, clock) = each(
    // A pillar hides the fish's light.
    (spot(2.5, -2.0), point(5.6, -1.6, 0.0), "23 April", "11:42"),
    // Young leaves dapple it.
    (spot(2.5, -2.0), point(5.6, -1.6, 0.0), "11 May", "11:42"),
    // A pillar hides a patch on the wall.
    (spot(10.5, 0.5), point(7.0, 4.0, 1.0), "21 December", "12:20"),
    // Rubble hides one on the floor.
    (spot(12.0, -1.0), point(11.0, -3.0, 0.5), "19 May", "13:10"),
  )

  tab = enter()
  lens = lens_of(tab, stand(tab, at, target))
  set_dials(tab, date, clock)
  settle()
  time = time_of(date, clock)
  var wrong = List<Spot>(), lit = 0, hiding = 0
  for i in 0..30 * 50 {
    pixel = spot(F64(i % 30), F64(i / 30)) * 15.0 + 15.5
    sight = sight_of(hit_at(lens, pixel), time)

    // A pixel at the edge of a patch is a blend of both sides.
    around = polygon.regular(pixel, 1.0, 4) + polygon.regular(pixel, 2.5, 8)
    if around.any(beside => sight_of(hit_at(lens, beside), time) != sight) { continue }
    color = tab.color_at(css("canvas.chapel"), pixel.x, pixel.y)
    if sight is :sunlit(tint) {
      lit += 1
      if not looks_like(color, tint) { wrong.push(pixel) }
    } else if sight == :shade {
      if hides_light(lens, pixel, time) { hiding += 1 }
      if is_bright(color) { wrong.push(pixel) }
    }
  }

  expect wrong == []
  expect lit >= 5 and hiding >= 5  // Otherwise this view no longer tests anything.
}

test "the thread of light round a watched stone doesn't show through a pillar" {
  set_time_limit(120s)
  tab = enter()
  store_save(tab, 1, seed: 5)  // This asks for the fish on the wave.
  walker = stand(tab, spot(2.5, -2.0), Stone.floor_southwest.center)
  (hidden, showing) = (point(5.3, -2.08, 0.0), point(6.08, -1.5, 0.0))
  expect not chapel.is_in_sight(walker.eye(), hidden)
  set_dials(tab, "23 April", "11:42")
  wait(1200ms)
  expect color_seen(tab, walker, showing).g > 170
  expect is_shade(color_seen(tab, walker, hidden))
}
