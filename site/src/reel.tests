import test_tabs
import ./helpers { draw_across, open_studio, strokes_by_frame }

with test_tabs

test "frames are added after the chosen one, up to eight, and deleted down to three" {
  set_time_limit(120s)
  tab = open_studio()
  draw_across(tab, 80)
  for button in ["Duplicate", "Add frame"] { tab.click(button) }
  expect strokes_by_frame(tab) == [3, 3, 0, 2, 2, 2, 2, 2]
  expect tab.is_disabled("Duplicate") and tab.is_disabled("Add frame")
  tab.click("Frame 8")
  for _ in 0..5 { tab.click("Delete") }
  expect strokes_by_frame(tab) == [3, 3, 0] and tab.is_disabled("Delete")
}

test "a frame is dragged to a new place" {
  set_time_limit(120s)
  tab = open_studio()
  draw_across(tab, 80)
  tab.drag("Frame 1", "Frame 3")
  expect strokes_by_frame(tab) == [2, 2, 3, 2, 2, 2]
  tab.click("Undo")
  expect strokes_by_frame(tab) == [3, 2, 2, 2, 2, 2]
}
