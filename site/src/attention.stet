// Whether she can see the chapel, or has turned to something else.

// What she can hold up in front of it.
pub type Paper = letter | guide

pub var reading: Paper? = none
var is_page_visible = Window.is_visible()

pub live is_on_chapel = @is_page_visible and @reading is none

pub fn hold_up(paper: Paper) { @reading = paper }
pub fn put_down() { @reading = none }

task follow_visibility {
  loop {
    await Window.wait_for(["visibilitychange"])
    @is_page_visible = Window.is_visible()
  }
}
