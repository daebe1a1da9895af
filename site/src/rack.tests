import test_tabs { css, role }
import ./helpers {
  choose_loop, chosen_loop, come_back, draw_across, frames_and_strokes, open_studio, shelf_names,
  strokes_on_pad,
}

with test_tabs

test "the studio opens on her wall's loop, or else the last one chosen, or else the first" {
  set_time_limit(120s)
  tab = open_studio()
  for button in ["New loop", "New loop", "Close", "Draw a loop"] { tab.click(button) }
  expect chosen_loop(tab) == "Loop 3"
  for button in ["Close", css(".ticket:nth-child(8)"), "Draw a loop"] { tab.click(button) }
  expect chosen_loop(tab) == "Loop 2"
  come_back(tab)
  expect chosen_loop(tab) == "Your loop"
  tab.press_in(role(:tab, "Your loop"), "left")
  expect chosen_loop(tab) == "Loop 3"
}

test "a stroke that's under way stays with its loop when she chooses or adds another" {
  set_time_limit(120s)
  tab = open_studio()
  tab.resize(900, 800)
  tab.click("New loop")
  tab.finger_down(css("#pad"), 20, 20)
  (control, key) = each((role(:tab, "Loop 2"), "left"), ("New loop", "enter"))
  tab.press_in(control, key)
  before = frames_and_strokes(tab)
  tab.finger_move(css("#pad"), 120, 20)
  tab.finger_up()
  expect frames_and_strokes(tab) == before and before.1 != 1 and tab.is_disabled("Undo")
  choose_loop(tab, "Loop 2")
  expect frames_and_strokes(tab) == (4, 1)
}

test "loops are named and numbered as she adds them, until her shelf is full" {
  set_time_limit(120s)
  tab = open_studio()
  for _ in 0..2 { tab.click("New loop") }
  choose_loop(tab, "Loop 2")
  tab.type("Name", "  Rocket ")
  expect tab.texts(css(".ticket:nth-child(8) b")) == ["Rocket"]
  tab.click("New loop")
  expect shelf_names(tab) == ["Your loop", "Rocket", "Loop 3", "Loop 2"]
  choose_loop(tab, "Rocket")
  tab.press_in("Name", "end")
  for _ in 0..6 { tab.press("backspace") }
  expect tab.value("Name") == ""
  tab.press("tab")
  expect tab.value("Name") == "Rocket"
  tab.click("New loop")
  expect not tab.is_visible("Your shelf is full.")
  tab.click("New loop")
  expect shelf_names(tab) == ["Your loop", "Rocket", "Loop 3", "Loop 2", "Loop 4", "Loop 5"]
  expect tab.is_visible("Your shelf is full.") and tab.is_disabled("New loop")
  expect tab.is_disabled("Open a file")
  expect tab.count(css(".ticket")) == 12 and tab.texts(css(".tally")) == ["6 films to find"]
}

test "a name is cut to 24 characters, may be another loop's, and is left alone by Undo and Redo" {
  set_time_limit(120s)
  tab = open_studio()
  tab.click("New loop")
  draw_across(tab, 80)
  tab.type("Name", " The quick brown fox jumps over")
  tab.press("enter")
  expect tab.value("Name") == "The quick brown fox jump"
  tab.click("Undo")
  expect chosen_loop(tab) == "The quick brown fox jump" and tab.is_disabled("Undo")
  tab.type("Name", "Your loop")
  tab.click("Redo")
  expect shelf_names(tab) == ["Your loop", "Your loop"] and strokes_on_pad(tab) == 1

  // In the field, Ctrl+Z is the field's own.
  tab.press_in("Name", "ctrl+z")
  expect strokes_on_pad(tab) == 1
}

test "however her typing is interrupted, the name goes to its own loop and no other" {
  set_time_limit(120s)
  tab = open_studio()
  tab.click("New loop")
  tab.type("Name", "Rocket")
  match each("escape", "choose", "reload") {
    "escape" => tab.press("escape")
    "choose" => choose_loop(tab, "Your loop")
    else => {}
  }

  come_back(tab)
  expect shelf_names(tab) == ["Your loop", "Rocket"] and tab.value("Name") == "Your loop"
}
