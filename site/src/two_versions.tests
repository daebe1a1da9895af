// One tab can't save its change to a loop, and another tab then changes that loop too.
import test_tabs { BrowserTab, css }
import ./helpers {
  added_ids, choose_loop, come_back, draw_across, draw_dot, first_loop, frames_and_strokes,
  not_saved, notices_in, open_studio, saved_file, shelf_names, store_text, strokes_by_frame,
  three_green_dots, tick,
}
import ./sketch { from_file }

with test_tabs

fn changed_elsewhere(name: Str) -> Text {
  "Another tab has changed \"{name}\", so your changes to it here can't be saved. "
    + "Use Save to file to keep them, and then reload."
}

fn draw_with_no_room(tab: BrowserTab) {
  tab.set_storage_full(true)
  draw_across(tab, 120)
  tab.set_storage_full(false)
}

// The first tab has a stroke on Loop 2 that it couldn't save, and the second has since saved ten.
fn two_versions() -> (BrowserTab, BrowserTab) {
  first = open_studio()
  first.click("New loop")
  draw_across(first, 80)
  second = open_studio()
  choose_loop(second, "Loop 2")
  draw_with_no_room(first)
  expect notices_in(first) == [not_saved]
  for (frame, dots) in [(2, 4), (3, 3), (4, 3)] {
    second.click("Frame {frame}")
    for _ in 0..dots { draw_dot(second) }
  }

  (first, second)
}

test "after a failed save, a tick keeps both versions, and hers can be saved to a file" {
  set_time_limit(240s)
  (first, second) = two_versions()
  first.click(tick)
  expect strokes_by_frame(second) == [1, 4, 3, 3]
  expect not second.is_checked(tick) and second.is_enabled("Undo") and notices_in(second) == []
  expect strokes_by_frame(first) == [2, 0, 0, 0]
  expect notices_in(first) == [changed_elsewhere("Loop 2")]
  file = from_file(saved_file(first)) else panic("the file isn't a loop")
  expect file.is_there_and_back and file.cels.map(cel => cel.strokes.size) == [2, 0, 0, 0]
  come_back(first)
  choose_loop(first, "Loop 2")
  expect strokes_by_frame(first) == [1, 4, 3, 3]
  expect not first.is_checked(tick) and notices_in(first) == []
}

test "nor does any other change write over the other tab's, and her other loops are still saved" {
  set_time_limit(240s)
  (first, second) = two_versions()
  theirs = saved_file(second)
  for change in ["slide", "draw", "undo", "rename"] {
    hers = saved_file(first)
    match change {
      "slide" => first.type("Seen from", "8000000")
      "draw" => draw_dot(first)
      "undo" => first.click("Undo")
      else => first.type("Name", "Rocket")
    }

    expect saved_file(second) == theirs and saved_file(first) != hers
    expect notices_in(first) == [changed_elsewhere(first.value("Name"))]
  }

  choose_loop(first, "Your loop")
  draw_dot(first)
  expect strokes_by_frame(second) == [1, 4, 3, 3]
  choose_loop(second, "Your loop")
  expect frames_and_strokes(second) == (6, 13)

  choose_loop(first, "Rocket")
  for button in ["Remove loop", "Remove it"] { first.click(button) }
  for tab in [first, second] {
    expect shelf_names(tab) == ["Your loop"] and notices_in(tab) == []
  }
}

test "with one tab, a tick saves the stroke that couldn't be saved" {
  set_time_limit(120s)
  tab = open_studio()
  draw_with_no_room(tab)
  expect notices_in(tab) == [not_saved]
  tab.click(tick)
  expect notices_in(tab) == []
  come_back(tab)
  expect frames_and_strokes(tab) == (6, 13) and tab.is_checked(tick)
}

test "each loop that can't be saved is owned up to, with its own reason" {
  set_time_limit(120s)
  tab = open_studio()
  for _ in 0..2 { tab.click("New loop") }
  tab.set_storage_full(true)
  for name in ["Your loop", "Loop 2", "Loop 3"] {
    choose_loop(tab, name)
    tab.press_in(tick, "space")
  }

  for id in added_ids(tab) { store_text(tab, id, three_green_dots) }
  expect notices_in(tab).join(" ")
    == [changed_elsewhere("Loop 2"), changed_elsewhere("Loop 3"), not_saved].join(" ")
}

test "a tab that has missed a change takes it in, and never writes over it" {
  set_time_limit(120s)
  tab = open_studio()
  draw_dot(tab)
  store_text(tab, first_loop, three_green_dots, is_heard: false)
  change = each("slide", "rename", "draw", "undo", "wipe")
  match change {
    "slide" => tab.type("Seen from", "8000000")
    "rename" => tab.type("Name", "R")
    "draw" => draw_dot(tab)
    "undo" => tab.click("Undo")
    else => for button in ["Start afresh", "Wipe them"] { tab.click(button) }
  }

  expect frames_and_strokes(tab) == (3, 3) and tab.is_disabled("Undo") and notices_in(tab) == []
  come_back(tab)
  expect frames_and_strokes(tab) == (3, 3)
  expect tab.value("Name") == if change == "rename" { "R" } else { "Your loop" }
  expect tab.texts(css(".fence-order .slider b"))
    == [if change == "slide" { "8.0 m" } else { "9.0 m" }, "9.0 km/h"]
}
