import test_tabs { BrowserTab, css }
import ./helpers {
  draw_across, first_loop, last_stroke, open_lane, open_studio, stored_text, strokes_on_pad,
}

with test_tabs

// Presses Tab until the target has the focus.
fn reach(tab: BrowserTab, target: Str) {
  for _ in 0..45 {
    if tab.is_focused(target) { break }
    tab.press("tab")
  }

  expect tab.is_focused(target)
}

test "she can draw with the keys alone" {
  set_time_limit(120s)
  tab = open_studio()
  reach(tab, css("#pad"))
  for key in ["left", "space", "down", "shift+right", "space", "up"] { tab.press(key) }
  expect last_stroke(tab) == "M136 100Q136 100 136 102Q136 104 146 104L156 104"
}

// The lane itself is left out, since the arrows do all that dragging it does.
test "Tab reaches all that a pointer can use" {
  set_time_limit(120s)
  tab = open_lane()
  opener = each("Hide fences", "Draw a loop", "How it works")
  tab.press_in(opener, "enter")
  scope = if opener == "Hide fences" { "main" } else { "dialog" }
  usable = "{scope} :is(button:enabled, input:not([hidden]), #pad)"
  var reached = Set<Text>()
  for _ in 0..tab.count(css(usable)) + 3 {
    tab.press("tab")
    if tab.count(css("{usable}:focus")) == 1 { reached.add(tab.name_of(css(":focus"))) }
  }

  expect reached.size == tab.count(css(usable))
}

test "with any tool, the keys do what a pointer does on the same path" {
  set_time_limit(120s)
  tab = open_studio()
  tab.click(each("Thin", "Blue", "Eraser"))
  tab.point_at(css("#pad"), 140, 100)
  tab.pointer_down()
  for (x, y) in [(160, 100), (160, 80), (160, 60), (156, 60), (136, 60), (136, 64)] {
    tab.point_at(css("#pad"), F64(x), F64(y))
  }

  tab.pointer_up()
  by_pointer = stored_text(tab, first_loop)
  tab.click("Undo")
  expect stored_text(tab, first_loop) != by_pointer
  for key in "space shift+right shift+up shift+up left shift+left down space".words() {
    tab.press_in(css("#pad"), key)
  }

  expect stored_text(tab, first_loop) == by_pointer
}

test "the pen stays on the pad, and a Space that's held lowers it just once" {
  tab = open_studio()
  tab.focus(css("#pad"))
  for _ in 0..8 {
    for key in ["shift+left", "shift+down"] { tab.press(key) }
  }

  tab.key_down("space")
  for _ in 0..3 { tab.key_repeat("space") }
  tab.key_up("space")
  tab.press("up")
  expect strokes_on_pad(tab) == 3 and last_stroke(tab) == "M0 200Q0 200 0 198L0 196"
}

test "a pen that's left down is lifted by a pointer, or when the focus moves on" {
  tab = open_studio()
  tab.press_in(css("#pad"), "space")
  expect tab.is_disabled("Undo")
  tab.press("tab")
  expect tab.is_enabled("Undo")
  tab.press_in(css("#pad"), "space")
  draw_across(tab, 50)
  expect strokes_on_pad(tab) == 5
}
