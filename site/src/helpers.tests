import json
import test_tabs { BrowserTab, css, open_blank_tab }
import ./sketch { Sketch }

// A small window and few frames keep a long ride quick to test.
pub fn open_lane() -> BrowserTab {
  tab = open_blank_tab()
  tab.resize(700, 500)
  tab.visit("/")
  tab.set_frame_rate(10)
  tab
}

pub fn open_studio() -> BrowserTab {
  tab = open_lane()
  tab.click("Draw a loop")
  tab
}

// Draws a line across the pad at this height.
pub fn draw_across(tab: BrowserTab, y: F64) {
  tab.point_at(css("#pad"), 20, y)
  tab.pointer_down()
  tab.point_at(css("#pad"), 260, y)
  tab.pointer_up()
}

pub fn strokes_on_pad(tab: BrowserTab) -> Int { tab.count(css("#pad .current path")) }

// Saves a loop after her first, as another tab would, or removes it if that's none.
pub fn store_loop(tab: BrowserTab, id: Int, sketch: Sketch?) {
  tab.store(:unsent, "sketch/{id}", sketch.map(it => json.encode(it)))
}

// The title on the ticket of the wall that she's at.
pub fn her_wall(tab: BrowserTab) -> Text {
  tab.texts(css(".ticket[aria-current=true] b")).join(", ")
}
