import test_tabs { BrowserTab, css }
import ./helpers { open_lane, open_studio, strokes_on_pad }

with test_tabs

// Presses Tab until the target has the focus.
fn reach(tab: BrowserTab, target: Str) {
  for _ in 0..45 {
    if tab.is_focused(target) { break }
    tab.press("tab")
  }

  expect tab.is_focused(target)
}

fn last_stroke(tab: BrowserTab) -> Text? {
  tab.attribute(css("#pad .current path:last-child"), "d")
}

test "she can draw with the keys alone" {
  set_time_limit(120s)
  tab = open_studio()
  reach(tab, css("#pad"))
  for key in ["left", "space", "down", "shift+right", "space", "up"] { tab.press(key) }
  expect last_stroke(tab) == "M136 100Q136 100 136 102Q136 104 146 104L156 104"
}
