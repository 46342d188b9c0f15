import math { tau }
import test_tabs { BrowserTab, TestColor, css, open_blank_tab, wait }
import ./paint/camera { Camera }
import ./rules/space { Point, Spot, spot }
import ./rules/visitor { Visitor }

// Every frame has to be painted, so the tests make do with few and small ones.
pub fn enter(is_still: Bool = true) -> BrowserTab {
  tab = open_blank_tab()
  tab.set_reduced_motion(is_still)
  tab.visit("/")
  tab.resize(860, 820)
  tab.set_frame_rate(5)
  settle()
  tab
}

pub fn settle() { wait(400ms) }

pub fn pixel_of(tab: BrowserTab, visitor: Visitor, at: Point) -> Spot {
  box = tab.bounding_box(css("canvas.chapel"))
  Camera(visitor, spot(box.width, box.height)).pixel(at) else panic("that's behind her")
}

// The color that the canvas shows for a point in the chapel, if she's where the test thinks she is.
pub fn color_seen(tab: BrowserTab, visitor: Visitor, at: Point) -> TestColor {
  pixel = pixel_of(tab, visitor, at)
  tab.color_at(css("canvas.chapel"), pixel.x, pixel.y)
}

pub fn is_red(color: TestColor) -> Bool { color.r > 190 and color.g < 120 and color.b < 120 }
pub fn is_shade(color: TestColor) -> Bool { color.r < 120 and color.g < 120 and color.b < 120 }

pub fn reading(tab: BrowserTab, dial: Str) -> Text { tab.attribute(dial, "aria-valuetext") else "" }

// Where a circle on the plan is, in the chapel's own coordinates.
pub fn on_plan(tab: BrowserTab, selector: Str) -> Spot {
  [x, y] = ["cx", "cy"].filter_map(name => tab.attribute(css(selector), name)?.to_float())
    else panic("that isn't a circle")
  spot(x, -y)
}

// Presses a dial's rim at a share of a turn from the bottom.
fn press_rim(tab: BrowserTab, dial: Str, share: F64) {
  tab.point_at(dial, -86.0 * (tau * share).sin(), 86.0 * (tau * share).cos())
  tab.pointer_down()
  tab.pointer_up()
}

pub fn set_dials(tab: BrowserTab, day: Int, hour: Int, minute: Int) {
  press_rim(tab, "Day", F64(day) / 365.0)
  press_rim(tab, "Hour", F64(hour * 60 + minute) / 1440.0)
}

pub fn caption(tab: BrowserTab) -> Text { tab.texts(css(".caption")).join("") }
pub fn verse(tab: BrowserTab) -> Text { tab.texts(css(".inscription .verse p")).join(" ") }
pub fn open_stones(tab: BrowserTab) -> Int { tab.count(css(".stone.open")) }
