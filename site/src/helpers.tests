import math { tau }
import test_tabs { BrowserTab, TestColor, css, open_blank_tab, role, wait }
import ./paint/camera { Camera }
import ./rules/chapel
import ./rules/dates { day_of, minute_of }
import ./rules/space { Point, Spot, point, spot }
import ./rules/visitor { Visitor, on_arrival }

// Every frame has to be painted, so the tests make do with few and small ones.
pub fn enter(is_still: Bool = true) -> BrowserTab {
  tab = open_blank_tab()
  tab.set_reduced_motion(is_still)
  tab.visit("/")
  tab.resize(860, 820)
  tab.set_frame_rate(5)
  settle()
  tab
}

pub fn settle() { wait(400ms) }

// This is spelled out, and not encoded from the page's type, so that old saves stay tested. Seed
// 842 is everyone's first chain.
pub fn save(solved: Int, seed: Int = 842) -> Text {
  `{"seed":` + "{seed}" + `,"solved":` + "{solved}}"
}

// The page takes this for another tab's save.
pub fn store_save(tab: BrowserTab, solved: Int, seed: Int = 842, is_heard: Bool = true) {
  tab.store(:local, "progress", save(solved, seed: seed), is_heard: is_heard)
}

pub fn stored_save(tab: BrowserTab) -> Text? { tab.stored(:local, "progress") }

pub fn with_stones_open(solved: Int) -> BrowserTab {
  tab = enter()
  store_save(tab, solved)
  tab
}

// Clicks a stone on the plan, and waits until she's there.
pub fn walk_to(tab: BrowserTab, stone: Str) {
  tab.click("Walk to {stone}")
  wait(4s)
}

// That's the first riddle's stone. On 25 March the bird rests on it from 14:44 to 15:00.
pub fn at_the_second_step() -> BrowserTab {
  tab = enter()
  walk_to(tab, "the spiral on the second step")
  tab
}

pub fn hold(tab: BrowserTab, key: Str, time: Duration) {
  tab.key_down(key)
  wait(time)
  tab.key_up(key)
}

pub fn lens_of(tab: BrowserTab, visitor: Visitor) -> Camera {
  box = tab.bounding_box(css("canvas.chapel"))
  Camera(visitor, spot(box.width, box.height))
}

pub fn pixel_of(tab: BrowserTab, visitor: Visitor, at: Point) -> Spot {
  lens_of(tab, visitor).pixel(at) else panic("that's behind her")
}

// The color that the canvas shows for a point in the chapel, if she's where the test thinks she is.
pub fn color_seen(tab: BrowserTab, visitor: Visitor, at: Point) -> TestColor {
  pixel = pixel_of(tab, visitor, at)
  tab.color_at(css("canvas.chapel"), pixel.x, pixel.y)
}

pub fn is_red(color: TestColor) -> Bool { color.r > 190 and color.g < 120 and color.b < 120 }
pub fn is_shade(color: TestColor) -> Bool { color.r < 120 and color.g < 120 and color.b < 120 }

pub fn reading(tab: BrowserTab, dial: Str) -> Text { tab.attribute(dial, "aria-valuetext") else "" }

pub fn minute_shown(tab: BrowserTab) -> Int {
  tab.attribute("Hour", "aria-valuenow")?.to_int() else panic("the dial has a value")
}

// This goes by the role, since its tooltip has the same words.
pub fn pass_button() -> Text { role(:button, "Let the hours pass") }

pub fn is_running(tab: BrowserTab) -> Bool {
  tab.attribute(pass_button(), "aria-pressed") == "true"
}

pub fn is_stopped_at(tab: BrowserTab, clock: Str) -> Bool {
  minute_shown(tab) == minute_of(clock) and not is_running(tab)
}

// Where a circle on the plan is, in the chapel's own coordinates.
pub fn on_plan(tab: BrowserTab, selector: Str) -> Spot {
  [x, y] = ["cx", "cy"].filter_map(name => tab.attribute(css(selector), name)?.to_float())
    else panic("that isn't a circle")
  spot(x, -y)
}

// Where the plan shows her.
pub fn her_spot(tab: BrowserTab) -> Spot {
  moved = tab.attribute(css(".you"), "transform") else panic("she isn't on the plan")
  [x, y] = moved
      .replace("translate(", "")
      .replace(")", "")
      .split(' ')
      .list()
      .filter_map(number => number.to_float())
    else panic("that isn't a place")
  spot(x, -y)
}

// Where she stands and which way she faces, to compare with another moment's.
pub fn her_pose(tab: BrowserTab) -> Text {
  tab.attribute(css(".sight"), "transform") else panic("she isn't on the plan")
}

// Presses a dial's rim at a share of a turn from the bottom.
fn press_rim(tab: BrowserTab, dial: Str, share: F64) {
  tab.point_at(dial, -86.0 * (tau * share).sin(), 86.0 * (tau * share).cos())
  tab.pointer_down()
  tab.pointer_up()
}

pub fn set_dials(tab: BrowserTab, date: Str, clock: Str) {
  press_rim(tab, "Day", F64(day_of(date)) / 365.0)
  press_rim(tab, "Hour", F64(minute_of(clock)) / 1440.0)
}

// Waits afterward, until the next nudge can be asked for.
pub fn take_nudge(tab: BrowserTab, request: Str) {
  tab.click(request)
  wait(600ms)
}

// From the hare on there are four, and the last names the stone.
pub fn take_all_nudges(tab: BrowserTab) {
  for request in [
    "Chalk its path for me",
    "Tell me the day",
    "Tell me the hour",
    "Tell me the stone",
  ] {
    take_nudge(tab, request)
  }
}

pub fn caption(tab: BrowserTab) -> Text { tab.texts(css(".caption")).join("") }
pub fn verse(tab: BrowserTab) -> Text { tab.texts(css(".inscription .verse p")).join(" ") }
pub fn open_stones(tab: BrowserTab) -> Int { tab.count(css(".stone.open")) }

// Drags the picture until she faces a point, and keeps `walker` in step with the page.
fn turn_to(tab: BrowserTab, edit walker: Visitor, target: Point) {
  var turned = copy walker
  turned.turn_toward(target, 1.0)
  left = (turned.yaw - walker.yaw + tau / 2.0).floor_mod(tau) - tau / 2.0
  lens = lens_of(tab, walker)
  pull = (spot(left, turned.pitch - walker.pitch) * lens.focal_length).map(side => side.round())

  // A wide turn takes several drags, since each has to fit in the picture.
  count = (pull.length() / 200.0).ceil().to_int_clamped(1, 20)
  (from, by) = (spot(250.0, 300.0), (pull / F64(count)).map(side => side.round()))
  for _ in 0..count {
    tab.point_at("Inside the chapel", from.x, from.y)
    tab.pointer_down()
    tab.point_at("Inside the chapel", from.x + by.x, from.y + by.y)
    tab.pointer_up()
    walker.turn(by.x / lens.focal_length, by.y / lens.focal_length)
  }
}

// Clicks a spot of the floor that shows from where she arrives, and then turns her to a point.
pub fn stand(tab: BrowserTab, at: Spot, target: Point) -> Visitor {
  var walker = copy on_arrival
  floor = point(at.x, at.y, chapel.ground_height(at))
  turn_to(tab, edit walker, floor)
  pixel = pixel_of(tab, walker, floor)
  tab.point_at("Inside the chapel", pixel.x, pixel.y)
  tab.pointer_down()
  tab.pointer_up()
  wait(3s)
  walker.move_to(at)
  expect her_spot(tab) == at
  turn_to(tab, edit walker, target)
  settle()
  walker
}
