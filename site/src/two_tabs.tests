// What a tab does about another's changes: when it hears of them, when it has missed them, and when
// it has a change of its own that it couldn't save. library.tests tries many more orders of events.
import test_tabs { BrowserTab, css }
import ./helpers {
  added_ids, choose_loop, come_back, draw_across, draw_dot, draw_with_no_room, first_loop,
  frames_and_strokes, not_saved, notices_in, open_file, open_studio, remove_stored, saved_file,
  shelf_names, store_loop, store_text, stored_text, strokes_by_frame, strokes_on_pad,
  three_green_dots, tick,
}
import ./sketch { Sketch, from_file }

with test_tabs

test "two tabs draw on the same loop, and one can't undo the other's work" {
  set_time_limit(120s)
  (first, second) = (open_studio(), open_studio())
  draw_across(first, 80)
  draw_across(second, 120)
  expect strokes_on_pad(first) == 4 and first.is_disabled("Undo")
}

test "two tabs share a loop's tick, and each other's strokes" {
  set_time_limit(120s)
  (first, second) = (open_studio(), open_studio())
  first.click(tick)
  expect second.is_checked(tick)
  draw_across(second, 80)
  expect first.is_checked(tick)
  first.click(tick)
  expect not second.is_checked(tick) and frames_and_strokes(second) == (6, 13)
}

test "two tabs work on different loops, and a stroke goes with the loop that the other removes" {
  set_time_limit(180s)
  (first, second) = (open_studio(), open_studio())
  second.click("New loop")
  draw_across(first, 80)
  draw_across(second, 120)
  first.click("Undo")
  expect second.is_enabled("Undo")
  for tab in [first, second] { come_back(tab) }
  expect frames_and_strokes(second) == (6, 12)
  for tab in [first, second] { choose_loop(tab, "Loop 2") }
  expect frames_and_strokes(first) == (4, 1)
  second.point_at(css("#pad"), 20, 20)
  second.pointer_down()
  for button in ["Remove loop", "Remove it"] { first.click(button) }
  second.point_at(css("#pad"), 120, 20)
  second.pointer_up()
  for tab in [first, second] {
    expect shelf_names(tab) == ["Your loop"] and frames_and_strokes(tab) == (6, 12)
  }
}

test "another tab's work on another loop leaves her stroke, her Undo and her question alone" {
  set_time_limit(120s)
  tab = open_studio()
  draw_across(tab, 80)
  tab.point_at(css("#pad"), 20, 20)
  tab.pointer_down()
  store_loop(tab, 1, Sketch.blank("Rocket"))
  tab.pointer_up()
  tab.click("Start afresh")
  remove_stored(tab, 1)
  for button in ["Keep them", "Undo"] { tab.click(button) }
  expect strokes_on_pad(tab) == 3 and tab.is_enabled("Undo")
}

test "the question is withdrawn if another tab changes the loop" {
  tab = open_studio()
  tab.click("Start afresh")
  expect tab.is_visible("Wipe all 6 frames?")
  store_text(tab, first_loop, three_green_dots)
  expect not tab.is_visible("Wipe them") and frames_and_strokes(tab) == (3, 3)
  tab.click("Start afresh")
  expect tab.is_visible("Wipe all 3 frames?")
}

test "no loop goes if another tab changes it, removes it or leaves it her only one, heard or not" {
  set_time_limit(120s)
  tab = open_studio()
  store_loop(tab, 1, Sketch.blank("Rocket"))
  choose_loop(tab, "Rocket")
  tab.click("Remove loop")
  (deed, left) = each(
    ("change it", "Your loop, Your loop"),
    ("remove it", "Your loop"),
    ("remove the other", "Rocket"),
  )
  is_heard = each(true, false)
  match deed {
    "change it" => store_text(tab, 1, three_green_dots, is_heard: is_heard)
    "remove it" => remove_stored(tab, 1, is_heard: is_heard)
    else => remove_stored(tab, first_loop, is_heard: is_heard)
  }

  if not is_heard { tab.click("Remove it") }
  expect not tab.is_visible("Remove it") and shelf_names(tab).join(", ") == left
}

test "a tab that has missed a change takes it in, and never writes over it" {
  set_time_limit(120s)
  tab = open_studio()
  draw_dot(tab)
  store_text(tab, first_loop, three_green_dots, is_heard: false)
  change = each("slide", "rename", "draw", "undo", "wipe")
  match change {
    "slide" => tab.type("Seen from", "8000000")
    "rename" => tab.type("Name", "R")
    "draw" => draw_dot(tab)
    "undo" => tab.click("Undo")
    else => for button in ["Start afresh", "Wipe them"] { tab.click(button) }
  }

  expect frames_and_strokes(tab) == (3, 3) and tab.is_disabled("Undo") and notices_in(tab) == []
  come_back(tab)
  expect frames_and_strokes(tab) == (3, 3)
  expect tab.value("Name") == if change == "rename" { "R" } else { "Your loop" }
  expect tab.texts(css(".fence-order .slider b"))
    == [if change == "slide" { "8.0 m" } else { "9.0 m" }, "9.0 km/h"]
}

test "a tick doesn't write over drawings that this tab hasn't yet heard of" {
  tab = open_studio()
  store_text(tab, first_loop, three_green_dots, is_heard: false)
  tab.click(tick)
  come_back(tab)
  expect tab.is_checked(tick) and frames_and_strokes(tab) == (3, 3)
}

test "a tab that has missed a removal neither brings that loop back nor edits another in its place" {
  tab = open_studio()
  store_loop(tab, 1, Sketch.blank("Rocket"))
  choose_loop(tab, "Rocket")
  tab.finger_down(css("#pad"), 20, 20)
  remove_stored(tab, 1, is_heard: false)
  tab.press_in("Delete", "enter")
  expect shelf_names(tab) == ["Your loop"] and frames_and_strokes(tab) == (6, 12)
  expect stored_text(tab, 1) is none
}

test "a tick for a loop that another tab has removed goes to no other" {
  tab = open_studio()
  store_loop(tab, 1, Sketch.blank("Rocket"))
  choose_loop(tab, "Rocket")
  remove_stored(tab, 1, is_heard: false)
  tab.click(tick)
  expect shelf_names(tab) == ["Your loop"] and not tab.is_checked(tick)
}

test "a file that's chosen as another tab fills the shelf isn't added" {
  tab = open_studio()
  ball = saved_file(tab)
  for id in 1..=5 { store_text(tab, id, ball, is_heard: false) }
  open_file(tab, ball)
  expect shelf_names(tab).size == 6 and tab.is_visible("Your shelf is full.")
}

fn changed_elsewhere(name: Str) -> Text {
  "Another tab has changed \"{name}\", so your changes to it here can't be saved. "
    + "Use Save to file to keep them, and then reload."
}

// The first tab has a stroke on Loop 2 that it couldn't save, and the second has since saved ten.
fn two_versions() -> (BrowserTab, BrowserTab) {
  first = open_studio()
  first.click("New loop")
  draw_across(first, 80)
  second = open_studio()
  choose_loop(second, "Loop 2")
  draw_with_no_room(first)
  expect notices_in(first) == [not_saved]
  for (frame, dots) in [(2, 4), (3, 3), (4, 3)] {
    second.click("Frame {frame}")
    for _ in 0..dots { draw_dot(second) }
  }

  (first, second)
}

test "after a failed save, a tick keeps both versions, and hers can be saved to a file" {
  set_time_limit(240s)
  (first, second) = two_versions()
  first.click(tick)
  expect strokes_by_frame(second) == [1, 4, 3, 3]
  expect not second.is_checked(tick) and second.is_enabled("Undo") and notices_in(second) == []
  expect strokes_by_frame(first) == [2, 0, 0, 0]
  expect notices_in(first) == [changed_elsewhere("Loop 2")]
  file = from_file(saved_file(first)) else panic("the file isn't a loop")
  expect file.is_there_and_back and file.cels.map(cel => cel.strokes.size) == [2, 0, 0, 0]
  come_back(first)
  choose_loop(first, "Loop 2")
  expect strokes_by_frame(first) == [1, 4, 3, 3]
  expect not first.is_checked(tick) and notices_in(first) == []
}

test "nor does any other change write over the other tab's, and her other loops are still saved" {
  set_time_limit(240s)
  (first, second) = two_versions()
  theirs = saved_file(second)
  for change in ["slide", "draw", "undo", "rename"] {
    hers = saved_file(first)
    match change {
      "slide" => first.type("Seen from", "8000000")
      "draw" => draw_dot(first)
      "undo" => first.click("Undo")
      else => first.type("Name", "Rocket")
    }

    expect saved_file(second) == theirs and saved_file(first) != hers
    expect notices_in(first) == [changed_elsewhere(first.value("Name"))]
  }

  choose_loop(first, "Your loop")
  draw_dot(first)
  expect strokes_by_frame(second) == [1, 4, 3, 3]
  choose_loop(second, "Your loop")
  expect frames_and_strokes(second) == (6, 13)

  choose_loop(first, "Rocket")
  for button in ["Remove loop", "Remove it"] { first.click(button) }
  for tab in [first, second] {
    expect shelf_names(tab) == ["Your loop"] and notices_in(tab) == []
  }
}

test "if the other tab then removes that loop, her version goes too, and doesn't come back" {
  set_time_limit(240s)
  first = open_studio()
  first.click("New loop")
  draw_across(first, 80)
  draw_with_no_room(first)
  second = open_studio()
  choose_loop(second, "Loop 2")
  draw_dot(second)
  expect notices_in(first) == [changed_elsewhere("Loop 2")]
  for button in ["Remove loop", "Remove it"] { second.click(button) }
  expect shelf_names(first) == ["Your loop"] and notices_in(first) == []
  draw_dot(first)
  come_back(first)
  expect shelf_names(first) == ["Your loop"] and strokes_by_frame(first) == [3, 2, 2, 2, 2, 2]
}

test "each loop that can't be saved is owned up to, with its own reason" {
  set_time_limit(120s)
  tab = open_studio()
  for _ in 0..2 { tab.click("New loop") }
  tab.set_storage_full(true)
  for name in ["Your loop", "Loop 2", "Loop 3"] {
    choose_loop(tab, name)
    tab.press_in(tick, "space")
  }

  for id in added_ids(tab) { store_text(tab, id, three_green_dots) }
  expect notices_in(tab).join(" ")
    == [changed_elsewhere("Loop 2"), changed_elsewhere("Loop 3"), not_saved].join(" ")
}
