// Undo and Redo.
import test_tabs { css }
import ./helpers {
  choose_loop, draw_across, draw_dot, frames_and_strokes, open_standing, open_studio,
  strokes_by_frame, strokes_on_pad,
}

with test_tabs

test "erasing and starting afresh can be undone, and Undo turns to the frame that changed" {
  tab = open_studio()
  for button in ["Frame 3", "Eraser"] { tab.click(button) }
  draw_across(tab, 100)
  expect strokes_on_pad(tab) == 1
  for button in ["Start afresh", "Wipe them", "Undo", "Undo"] { tab.click(button) }
  expect tab.attribute("Frame 3", "aria-current") == "true"
  expect strokes_on_pad(tab) == 2 and tab.is_disabled("Undo")
  tab.click("Redo")
  expect strokes_on_pad(tab) == 1
}

test "Ctrl+Z undoes a stroke, even after the button that had the focus is disabled" {
  tab = open_studio()
  for button in ["Start afresh", "Wipe them", "Delete"] { tab.click(button) }
  expect tab.is_disabled("Delete")
  draw_across(tab, 50)
  tab.press("ctrl+z")
  expect strokes_on_pad(tab) == 0
  tab.press("ctrl+shift+z")
  expect strokes_on_pad(tab) == 1
}

test "each loop has its own Undo and Redo, which outlast choosing another" {
  set_time_limit(120s)
  tab = open_studio()
  draw_across(tab, 80)
  tab.click("New loop")
  expect tab.is_disabled("Undo")
  for y in [50.0, 150.0] { draw_across(tab, y) }
  choose_loop(tab, "Your loop")
  tab.click("Undo")
  expect strokes_on_pad(tab) == 2 and tab.is_disabled("Undo")
  choose_loop(tab, "Loop 2")
  expect strokes_on_pad(tab) == 2 and tab.is_disabled("Redo")
  tab.click("Undo")
  expect tab.attribute(css("#pad .current path"), "d") == "M20 50Q20 50 140 50L260 50"
  choose_loop(tab, "Your loop")
  tab.click("Redo")
  expect frames_and_strokes(tab) == (6, 13)
}

test "Undo goes back a hundred steps and no more, and Redo brings them all back" {
  set_time_limit(600s)
  tab = open_standing()
  for button in ["Draw a loop", "Delete"] { tab.click(button) }
  for _ in 0..101 { draw_dot(tab) }
  for _ in 0..100 { tab.click("Undo") }
  expect tab.is_disabled("Undo") and strokes_by_frame(tab) == [3, 2, 2, 2, 2]
  for _ in 0..100 { tab.click("Redo") }
  expect tab.is_disabled("Redo") and strokes_by_frame(tab) == [103, 2, 2, 2, 2]
}
