// A double click or tap on an answer, over the pad. test/double_click.py tries every control.
import test_tabs { BrowserTab, css, wait }
import ./helpers { choose_loop, frames_and_strokes, open_standing, shelf_names }

with test_tabs

type Hand = mouse | finger

// A place in the window, in the left half of this answer.
fn place_of(tab: BrowserTab, answer: Str) -> (F64, F64) {
  box = tab.bounding_box(answer)
  (box.x + box.width / 4, box.y + box.height / 2)
}

// This fails unless the target is what's at that place. The pad is measured in its own units.
fn press(tab: BrowserTab, hand: Hand, target: Str, place: (F64, F64)) {
  box = tab.bounding_box(target)
  scale = if target == css("#pad") { 280 / box.width } else { 1.0 }
  (x, y) = ((place.0 - box.x) * scale, (place.1 - box.y) * scale)
  if hand == :mouse {
    tab.point_at(target, x, y)
    tab.pointer_down()
    tab.pointer_up()
  } else {
    tab.finger_down(target, x, y)
    tab.finger_up()
  }
}

fn press_twice(tab: BrowserTab, hand: Hand, answer: Str) -> (F64, F64) {
  place = place_of(tab, answer)
  press(tab, hand, answer, place)
  wait(150ms)
  press(tab, hand, css("#pad"), place)
  place
}

test "a double click on an answer draws nothing, and half a second after it the pad draws" {
  set_time_limit(180s)
  hand = each(Hand.mouse, Hand.finger)
  tab = open_standing(width: if hand == :mouse { 1280 } else { 390 })
  for button in ["Draw a loop", "New loop", "Remove loop"] { tab.click(button) }
  _ = press_twice(tab, hand, "Remove it")
  expect shelf_names(tab) == ["Your loop"] and frames_and_strokes(tab) == (6, 12)
  expect tab.is_disabled("Undo")

  wait(350ms)
  tab.click("Start afresh")
  place = press_twice(tab, hand, "Wipe them")
  expect frames_and_strokes(tab) == (4, 0)
  wait(350ms)
  press(tab, hand, css("#pad"), place)
  expect frames_and_strokes(tab) == (4, 1)
}

test "with Eraser chosen, a double click on an answer erases no stroke that lies under it" {
  set_time_limit(180s)
  (question, answer, left) = each(
    ("Remove loop", "Remove it", (6, 13)),
    ("Remove loop", "Keep it", (6, 13)),
    ("Start afresh", "Keep them", (6, 13)),
    ("Start afresh", "Wipe them", (4, 0)),
  )
  tab = open_standing()
  for button in ["Draw a loop", "New loop"] { tab.click(button) }
  asked_of = if answer == "Remove it" { "Loop 2" } else { "Your loop" }
  choose_loop(tab, asked_of)
  tab.click(question)
  place = place_of(tab, answer)
  tab.press("escape")

  // Whatever the answer, it's Your loop that's on the pad afterward.
  choose_loop(tab, "Your loop")
  press(tab, :mouse, css("#pad"), place)
  expect frames_and_strokes(tab) == (6, 13)
  choose_loop(tab, asked_of)
  for button in ["Eraser", question] { tab.click(button) }
  _ = press_twice(tab, :mouse, answer)
  expect frames_and_strokes(tab) == left
}
