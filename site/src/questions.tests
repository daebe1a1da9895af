// What Start afresh and Remove loop ask, and what each answer does.
import test_tabs { css }
import ./helpers {
  choose_loop, chosen_loop, come_back, draw_across, frames_and_strokes, open_studio, shelf_names,
}

with test_tabs

test "Start afresh asks first, and only Wipe them wipes her loop" {
  set_time_limit(120s)
  tab = open_studio()
  for button in ["Add frame", "Start afresh"] { tab.click(button) }
  expect tab.is_visible("Wipe all 7 frames?") and tab.is_focused("Keep them")
  tab.press("escape")
  expect not tab.is_visible("Wipe all 7 frames?") and frames_and_strokes(tab) == (7, 12)
  expect tab.is_focused("Start afresh")
  for button in ["Start afresh", "Keep them"] { tab.click(button) }
  expect frames_and_strokes(tab) == (7, 12) and tab.attribute("Frame 2", "aria-current") == "true"
  tab.click("Start afresh")
  come_back(tab)
  expect frames_and_strokes(tab) == (7, 12)
  for button in ["Start afresh", "Wipe them"] { tab.click(button) }
  expect frames_and_strokes(tab) == (4, 0)
  tab.click("Start afresh")
  expect not tab.is_visible("Wipe them")
  tab.click("Undo")
  expect frames_and_strokes(tab) == (7, 12)
}

test "a loop with nothing drawn is wiped without asking, but a stroke that's under way counts" {
  tab = open_studio()
  for button in ["Start afresh", "Wipe them", "Add frame", "Start afresh"] { tab.click(button) }
  expect frames_and_strokes(tab) == (4, 0)
  tab.finger_down(css("#pad"), 20, 20)
  tab.press_in("Start afresh", "enter")
  expect tab.is_visible("Wipe all 4 frames?") and frames_and_strokes(tab) == (4, 1)
}

test "holding Enter down on Start afresh doesn't wipe her loop" {
  tab = open_studio()
  tab.focus("Start afresh")
  tab.key_down("enter")
  for _ in 0..5 { tab.key_repeat("enter") }
  expect frames_and_strokes(tab) == (6, 12)
}

test "Remove loop asks first, as Start afresh does, and a removal can't be undone" {
  set_time_limit(120s)
  tab = open_studio()
  expect tab.is_disabled("Remove loop")
  for _ in 0..3 { tab.click("New loop") }
  draw_across(tab, 80)
  tab.click("Remove loop")
  expect tab.is_visible(`Remove "Loop 4"?`) and tab.is_focused("Keep it")
  tab.press("escape")
  expect tab.is_focused("Remove loop")
  tab.key_down("enter")
  for _ in 0..5 { tab.key_repeat("enter") }
  tab.key_up("enter")
  tab.click("Keep it")
  expect shelf_names(tab).size == 4
  for button in ["Remove loop", "Remove it"] { tab.click(button) }
  expect chosen_loop(tab) == "Loop 3" and tab.is_disabled("Undo")
  choose_loop(tab, "Your loop")
  for button in ["Remove loop", "Remove it"] { tab.click(button) }
  expect chosen_loop(tab) == "Loop 2"
  come_back(tab)
  expect shelf_names(tab) == ["Loop 2", "Loop 3"]
}
