import test_tabs { TabStorageArea, css, role }
import ./helpers {
  choose_loop, chosen_loop, come_back, draw_across, fence_sizes, first_loop, frames_and_strokes,
  not_saved, notices_in, open_file, open_lane, open_studio, saved_file, shelf_names, store_text,
  stored_text, strokes_on_pad, three_green_dots, tick,
}

with test_tabs

test "a loop from before the shelf becomes the first, and a new one leaves it as it was" {
  set_time_limit(120s)
  tab = open_lane()
  area = each(TabStorageArea.unsent, TabStorageArea.local)
  store_text(tab, first_loop, three_green_dots, area: area)
  tab.store(area, "tickets", `{"seen":["gull"]}`)
  tab.reload()
  expect tab.count(css(".ticket")) == 7
  expect tab.texts(css(".ticket.seen :is(b, small)"))
    == ["The Gull", "9.5 m · 8.0 km/h", "Your loop", "9.0 m · 9.0 km/h"]
  for button in ["Draw a loop", "New loop"] { tab.click(button) }
  expect chosen_loop(tab) == "Loop 2" and frames_and_strokes(tab) == (4, 0)
  expect fence_sizes(tab) == "7.9 cm, 2.6 cm, 98.0 cm"
  come_back(tab)
  expect tab.count(css(".ticket")) == 8
    and stored_text(tab, first_loop, area: area) == three_green_dots
  expect chosen_loop(tab) == "Your loop" and frames_and_strokes(tab) == (3, 3)
  expect [1, 2].map(nth => tab.count(css("[role=tab]:nth-child({nth}) path"))) == [1, 0]
}

test "each loop has its own Undo and Redo, which outlast choosing another" {
  set_time_limit(120s)
  tab = open_studio()
  draw_across(tab, 80)
  tab.click("New loop")
  expect tab.is_disabled("Undo")
  for y in [50.0, 150.0] { draw_across(tab, y) }
  choose_loop(tab, "Your loop")
  tab.click("Undo")
  expect strokes_on_pad(tab) == 2 and tab.is_disabled("Undo")
  choose_loop(tab, "Loop 2")
  expect strokes_on_pad(tab) == 2 and tab.is_disabled("Redo")
  tab.click("Undo")
  expect tab.attribute(css("#pad .current path"), "d") == "M20 50Q20 50 140 50L260 50"
  choose_loop(tab, "Your loop")
  tab.click("Redo")
  expect frames_and_strokes(tab) == (6, 13)
}

test "the studio opens on her wall's loop, or else the last one chosen, or else the first" {
  set_time_limit(120s)
  tab = open_studio()
  for button in ["New loop", "New loop", "Close", "Draw a loop"] { tab.click(button) }
  expect chosen_loop(tab) == "Loop 3"
  for button in ["Close", css(".ticket:nth-child(8)"), "Draw a loop"] { tab.click(button) }
  expect chosen_loop(tab) == "Loop 2"
  come_back(tab)
  expect chosen_loop(tab) == "Your loop"
  tab.press_in(role(:tab, "Your loop"), "left")
  expect chosen_loop(tab) == "Loop 3"
}

test "a stroke that's under way stays with its loop when she chooses or adds another" {
  set_time_limit(120s)
  tab = open_studio()
  tab.resize(900, 800)
  tab.click("New loop")
  tab.finger_down(css("#pad"), 20, 20)
  (control, key) = each((role(:tab, "Loop 2"), "left"), ("New loop", "enter"))
  tab.press_in(control, key)
  before = frames_and_strokes(tab)
  tab.finger_move(css("#pad"), 120, 20)
  tab.finger_up()
  expect frames_and_strokes(tab) == before and before.1 != 1 and tab.is_disabled("Undo")
  choose_loop(tab, "Loop 2")
  expect frames_and_strokes(tab) == (4, 1)
}

test "a loop that couldn't be saved is saved along with the next change to any loop" {
  set_time_limit(120s)
  tab = open_studio()
  tab.set_storage_full(true)
  tab.click("New loop")
  draw_across(tab, 80)
  choose_loop(tab, "Your loop")
  expect notices_in(tab) == [not_saved]
  tab.set_storage_full(false)
  tab.click("Add frame")
  come_back(tab)
  choose_loop(tab, "Loop 2")
  expect frames_and_strokes(tab) == (4, 1)
}

test "loops are named and numbered as she adds them, until her shelf is full" {
  set_time_limit(120s)
  tab = open_studio()
  for _ in 0..2 { tab.click("New loop") }
  choose_loop(tab, "Loop 2")
  tab.type("Name", "  Rocket ")
  expect tab.texts(css(".ticket:nth-child(8) b")) == ["Rocket"]
  tab.click("New loop")
  expect shelf_names(tab) == ["Your loop", "Rocket", "Loop 3", "Loop 2"]
  choose_loop(tab, "Rocket")
  tab.press_in("Name", "end")
  for _ in 0..6 { tab.press("backspace") }
  expect tab.value("Name") == ""
  tab.press("tab")
  expect tab.value("Name") == "Rocket"
  tab.click("New loop")
  expect not tab.is_visible("Your shelf is full.")
  tab.click("New loop")
  expect shelf_names(tab) == ["Your loop", "Rocket", "Loop 3", "Loop 2", "Loop 4", "Loop 5"]
  expect tab.is_visible("Your shelf is full.") and tab.is_disabled("New loop")
  expect tab.is_disabled("Open a file")
  expect tab.count(css(".ticket")) == 12 and tab.texts(css(".tally")) == ["6 films to find"]
}

test "a name is cut to 24 characters, may be another loop's, and is left alone by Undo and Redo" {
  set_time_limit(120s)
  tab = open_studio()
  tab.click("New loop")
  draw_across(tab, 80)
  tab.type("Name", " The quick brown fox jumps over")
  tab.press("enter")
  expect tab.value("Name") == "The quick brown fox jump"
  tab.click("Undo")
  expect chosen_loop(tab) == "The quick brown fox jump" and tab.is_disabled("Undo")
  tab.type("Name", "Your loop")
  tab.click("Redo")
  expect shelf_names(tab) == ["Your loop", "Your loop"] and strokes_on_pad(tab) == 1

  // In the field, Ctrl+Z is the field's own.
  tab.press_in("Name", "ctrl+z")
  expect strokes_on_pad(tab) == 1
}

test "however her typing is interrupted, the name goes to its own loop and no other" {
  set_time_limit(120s)
  tab = open_studio()
  tab.click("New loop")
  tab.type("Name", "Rocket")
  match each("escape", "choose", "reload") {
    "escape" => tab.press("escape")
    "choose" => choose_loop(tab, "Your loop")
    else => {}
  }

  come_back(tab)
  expect shelf_names(tab) == ["Your loop", "Rocket"] and tab.value("Name") == "Your loop"
}

test "Remove loop asks first, as Start afresh does, and a removal can't be undone" {
  set_time_limit(120s)
  tab = open_studio()
  expect tab.is_disabled("Remove loop")
  for _ in 0..3 { tab.click("New loop") }
  draw_across(tab, 80)
  tab.click("Remove loop")
  expect tab.is_visible(`Remove "Loop 4"?`) and tab.is_focused("Keep it")
  tab.press("escape")
  expect tab.is_focused("Remove loop")
  tab.key_down("enter")
  for _ in 0..5 { tab.key_repeat("enter") }
  tab.key_up("enter")
  tab.click("Keep it")
  expect shelf_names(tab).size == 4
  for button in ["Remove loop", "Remove it"] { tab.click(button) }
  expect chosen_loop(tab) == "Loop 3" and tab.is_disabled("Undo")
  choose_loop(tab, "Your loop")
  for button in ["Remove loop", "Remove it"] { tab.click(button) }
  expect chosen_loop(tab) == "Loop 2"
  come_back(tab)
  expect shelf_names(tab) == ["Loop 2", "Loop 3"]
}

test "a file opens as the same loop in another browser, each time as a new one" {
  set_time_limit(180s)
  tab = open_studio()
  for button in ["New loop", "Delete", "Blue", tick] { tab.click(button) }
  draw_across(tab, 80)
  tab.type("Name", "Rocket")
  tab.type("Seen from", "5000000")
  tab.type("Ridden at", "14000")
  rocket = saved_file(tab)
  expect tab.downloads().map(file => file.name) == ["Rocket.json"]

  friend = open_studio(browser: "friend")
  for nth in [2, 3] {
    open_file(friend, rocket)
    expect friend.attribute(css("[role=tab]:nth-child({nth})"), "aria-selected") == "true"
    expect frames_and_strokes(friend) == (3, 1) and saved_file(friend) == rocket
    expect friend.attribute(css("#pad .current path"), "d") == "M20 80Q20 80 140 80L260 80"
    expect friend.texts(css(".fence-order .slider b")) == ["5.0 m", "14.0 km/h"]
    expect friend.is_checked(tick)
  }

  draw_across(friend, 120)
  friend.click(css("[role=tab]:nth-child(2)"))
  expect saved_file(friend) == rocket

  photograph: List<u8> = [0xff, 0xd8, 0xff, 0xe0, 0, 16, 'J', 'F', 'I', 'F', 0]
  nine_frames = rocket.replace(`"cels":[`, `"cels":[` + `{"strokes":[]},`.repeat(6))
  for contents in [List<u8>(), photograph, rocket.bytes[..rocket.size / 2], nine_frames.bytes] {
    choose_loop(friend, "Your loop")
    friend.click(css("[role=tab]:nth-child(2)"))
    expect not friend.is_visible("That file isn't a loop.")
    open_file(friend, contents)
    expect friend.is_visible("That file isn't a loop.") and saved_file(friend) == rocket
  }

  come_back(friend)
  expect shelf_names(friend) == ["Your loop", "Rocket", "Rocket"]
}
