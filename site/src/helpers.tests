import json
import test_tabs { BrowserTab, css, open_blank_tab, role }
import ./sketch { Sketch }

// A small window and few frames keep a long ride quick to test.
pub fn open_lane(browser: Str = "tab") -> BrowserTab {
  tab = open_blank_tab(browser: browser)
  tab.resize(700, 500)
  tab.visit("/")
  tab.set_frame_rate(10)
  tab
}

pub fn open_studio(browser: Str = "tab") -> BrowserTab {
  tab = open_lane(browser: browser)
  tab.click("Draw a loop")
  tab
}

// Draws a line across the pad at this height.
pub fn draw_across(tab: BrowserTab, y: F64) {
  tab.point_at(css("#pad"), 20, y)
  tab.pointer_down()
  tab.point_at(css("#pad"), 260, y)
  tab.pointer_up()
}

pub fn strokes_on_pad(tab: BrowserTab) -> Int { tab.count(css("#pad .current path")) }

// Saves a loop after her first, as another tab would, or removes it if that's none.
pub fn store_loop(tab: BrowserTab, id: Int, sketch: Sketch?) {
  tab.store(:unsent, "sketch/{id}", sketch.map(it => json.encode(it)))
}

// The title on the ticket of the wall that she's at.
pub fn her_wall(tab: BrowserTab) -> Text {
  tab.texts(css(".ticket[aria-current=true] b")).join(", ")
}

pub fn shelf_names(tab: BrowserTab) -> List<Text> { tab.texts(role(:tab)) }

pub fn chosen_loop(tab: BrowserTab) -> Text { tab.texts(css("[aria-selected=true]")).join(", ") }

pub fn choose_loop(tab: BrowserTab, name: Str) { tab.click(role(:tab, name)) }

pub fn frames_and_strokes(tab: BrowserTab) -> (Int, Int) {
  (tab.count(css(".thumbnail")), tab.count(css(".thumbnail path")))
}

pub fn come_back(tab: BrowserTab) {
  tab.reload()
  tab.click("Draw a loop")
}

pub fn saved_file(tab: BrowserTab) -> Text {
  tab.click("Save to file")
  (tab.downloads().last() else panic("nothing was downloaded")).text()
}

pub fn draw_dot(tab: BrowserTab) {
  tab.point_at(css("#pad"), 20, 20)
  tab.pointer_down()
  tab.pointer_up()
}

const green_dot = `{"strokes":[{"paint":"green","brush":"thin","spots":[{"x":9,"y":9}]}]}`

// This is how a loop was saved before there was a shelf.
pub const three_green_dots =
  `{"seat":9000000,"pace":9000,"cels":` + "[{green_dot},{green_dot},{green_dot}]}"
