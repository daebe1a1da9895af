import test_tabs { css, wait }
import ./helpers {
  come_back, draw_across, fence_sizes, first_loop, last_stroke, open_studio, readings, store_text,
  strokes_on_pad,
}

with test_tabs

test "a stroke is drawn where the pointer went, with the chosen paint and brush" {
  tab = open_studio()
  for button in ["Start afresh", "Wipe them", "Blue", "Thick"] { tab.click(button) }
  expect tab.is_disabled("Draw something first")
  draw_across(tab, 50)
  stroke = css("#pad .current path")
  expect tab.attribute(stroke, "d") == "M20 50Q20 50 140 50L260 50"
  expect tab.attribute(stroke, "stroke") == "#1a62c9"
    and tab.attribute(stroke, "stroke-width") == "36"
  tab.click("Frame 2")
  expect strokes_on_pad(tab) == 0 and tab.count(css("#pad .previous path")) == 1
}

test "her loop is kept after a reload, and plays when she rides past it" {
  set_time_limit(120s)
  tab = open_studio()
  draw_across(tab, 100)
  come_back(tab)
  expect strokes_on_pad(tab) == 3
  tab.click("Ride past it")
  wait(4s)
  expect tab.is_visible("That's it. Enjoy the show!")
  expect tab.texts(css(".ticket[aria-current=true] :is(b, small)"))
    == ["Your loop", "7.0 m · 7.0 km/h"]
}

test "a stroke that Escape interrupts is kept, and doesn't go on afterward" {
  tab = open_studio()
  tab.point_at(css("#pad"), 20, 20)
  tab.pointer_down()
  tab.press("escape")
  tab.pointer_up()
  tab.click("Draw a loop")
  tab.point_at(css("#pad"), 90, 90)
  expect last_stroke(tab) == "M20 20h0.1"
}

test "a second finger doesn't join in a stroke" {
  tab = open_studio()
  tab.finger_down(css("#pad"), 20, 20)
  tab.finger_down(css("#pad"), 200, 20, finger: 2)
  tab.finger_move(css("#pad"), 200, 90, finger: 2)
  tab.finger_up(finger: 2)
  tab.finger_up()
  expect strokes_on_pad(tab) == 3
  expect last_stroke(tab) == "M20 20h0.1"
}

test "the fence is sized for the seat and the pace that she asks for, which Undo leaves alone" {
  tab = open_studio()
  for button in ["Start afresh", "Wipe them"] { tab.click(button) }
  tab.type("Seen from", "8000000")
  tab.type("Ridden at", "12000")
  tab.press("ctrl+z")
  expect fence_sizes(tab) == "10.0 cm, 2.0 cm, 44.8 cm"
  tab.click("Ride past it")
  expect readings(tab) == ["12.0 km/h", "8.0 m"]
}

test "a saved loop whose seat and pace are between the sliders' steps plays too" {
  set_time_limit(120s)
  tab = open_studio()
  cel = `{"strokes":[{"paint":"red","brush":"thin","spots":[{"x":9,"y":9}]}]}`
  store_text(tab, first_loop, `{"seat":7951000,"pace":13923,"cels":` + "[{cel},{cel},{cel}]}")
  tab.click("Ride past it")
  wait(2s)
  expect readings(tab) == ["13.9 km/h", "8.0 m"]
  expect tab.is_visible("That's it. Enjoy the show!")
}
