// What the page's tests share.
import json
import test_tabs { BrowserTab, TabStorageArea, css, open_blank_tab, role, wait }
import ./sketch { Sketch }

// A small window and few frames keep a long ride quick to test.
pub fn open_lane(browser: Str = "tab") -> BrowserTab {
  tab = open_blank_tab(browser: browser)
  tab.resize(700, 500)
  tab.visit("/")
  tab.set_frame_rate(10)
  tab
}

// She has asked for reduced motion, so she starts out standing, and stays where the ride opens.
pub fn open_standing(width: Int = 1280) -> BrowserTab {
  tab = open_blank_tab()
  tab.set_reduced_motion(true)
  tab.resize(width, 800)
  tab.visit("/")
  tab.set_frame_rate(10)
  wait(200ms)
  tab
}

pub fn open_studio(browser: Str = "tab") -> BrowserTab {
  tab = open_lane(browser: browser)
  tab.click("Draw a loop")
  tab
}

pub fn come_back(tab: BrowserTab) {
  tab.reload()
  tab.click("Draw a loop")
}

// The speed and the distance, as the handlebars show them.
pub fn readings(tab: BrowserTab) -> List<Text> { tab.texts(css(".handlebars b")) }

// The title on the ticket of the wall that she's at.
pub fn her_wall(tab: BrowserTab) -> Text {
  tab.texts(css(".ticket[aria-current=true] b")).join(", ")
}

pub const tick = "There and back"

pub fn draw_dot(tab: BrowserTab) {
  tab.point_at(css("#pad"), 20, 20)
  tab.pointer_down()
  tab.pointer_up()
}

// Draws a line across the pad at this height.
pub fn draw_across(tab: BrowserTab, y: F64) {
  tab.point_at(css("#pad"), 20, y)
  tab.pointer_down()
  tab.point_at(css("#pad"), 260, y)
  tab.pointer_up()
}

pub fn draw_with_no_room(tab: BrowserTab) {
  tab.set_storage_full(true)
  draw_across(tab, 120)
  tab.set_storage_full(false)
}

pub fn strokes_on_pad(tab: BrowserTab) -> Int { tab.count(css("#pad .current path")) }

pub fn last_stroke(tab: BrowserTab) -> Text? {
  tab.attribute(css("#pad .current path:last-child"), "d")
}

pub fn frames_and_strokes(tab: BrowserTab) -> (Int, Int) {
  (tab.count(css(".thumbnail")), tab.count(css(".thumbnail path")))
}

pub fn strokes_by_frame(tab: BrowserTab) -> List<Int> {
  List.filled_by(
    tab.count(css(".thumbnail")),
    at => tab.count(css(".thumbnail[aria-label='Frame {at + 1}'] path")),
  )
}

// The picket, the gap and the setback, as the studio gives them.
pub fn fence_sizes(tab: BrowserTab) -> Text { tab.texts(css(".fence-order p b")).join(", ") }

pub fn shelf_names(tab: BrowserTab) -> List<Text> { tab.texts(role(:tab)) }

pub fn chosen_loop(tab: BrowserTab) -> Text { tab.texts(css("[aria-selected=true]")).join(", ") }

pub fn choose_loop(tab: BrowserTab, name: Str) { tab.click(role(:tab, name)) }

pub fn saved_file(tab: BrowserTab) -> Text {
  tab.click("Save to file")
  (tab.downloads().last() else panic("nothing was downloaded")).text()
}

pub fn open_file(tab: BrowserTab, contents: [u8]) {
  tab.add_file("gift.json", "application/json", contents)
  tab.type(css("input[type=file]"), "gift.json")
}

pub const not_saved = "Your changes couldn't be saved on this device."

pub fn notices_in(tab: BrowserTab) -> List<Text> { tab.texts(css("[role=alert] span")) }

// The first loop's id, the keys and the mark of a removal are spelled out here, and not taken from
// the page's code. A change to any of them would lose what visitors have saved.
pub const first_loop = 0

fn key_of(id: Int) -> Text {
  if id == first_loop { "sketch" } else { "sketch/{id}" }
}

// These three act as another tab would. With `area: :local`, it's an older page.
pub fn store_text(
  tab: BrowserTab,
  id: Int,
  text: Str,
  area: TabStorageArea = :unsent,
  is_heard: Bool = true,
) {
  tab.store(area, key_of(id), text, is_heard: is_heard)
}

pub fn store_loop(tab: BrowserTab, id: Int, sketch: Sketch) {
  store_text(tab, id, json.encode(sketch))
}

pub fn remove_stored(tab: BrowserTab, id: Int, is_heard: Bool = true) {
  tab.store(
    :unsent,
    key_of(id),
    if id == first_loop { "removed" } else { none },
    is_heard: is_heard,
  )
}

pub fn stored_text(tab: BrowserTab, id: Int, area: TabStorageArea = :unsent) -> Text? {
  tab.stored(area, key_of(id))
}

// The ids that the page has given to the loops after her first.
pub fn added_ids(tab: BrowserTab) -> List<Int> {
  tab.stored_keys(:unsent).filter_map(key => key.strip_prefix("sketch/")?.to_int())
}

const green_dot = `{"strokes":[{"paint":"green","brush":"thin","spots":[{"x":9,"y":9}]}]}`

// This is how a loop was saved before there was a shelf.
pub const three_green_dots =
  `{"seat":9000000,"pace":9000,"cels":` + "[{green_dot},{green_dot},{green_dot}]}"
