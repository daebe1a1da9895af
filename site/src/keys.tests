import test_tabs { BrowserTab, css }
import ./helpers { open_lane, readings }

with test_tabs

fn settings(tab: BrowserTab) -> List<Text> { tab.texts(css(".handlebars b, .marquee button")) }

test "a key that's held never takes back what it did" {
  set_time_limit(120s)
  key = commands()[each(0..commands().size)].keys
  tab = open_lane()
  before = settings(tab)
  tab.key_down(key)
  for _ in 0..4 {
    expect settings(tab) != before
    tab.key_repeat(key)
  }
}

test "an arrow that's held goes on a step at a time" {
  tab = open_lane()
  for key in ["left", "down"] {
    tab.key_down(key)
    for _ in 0..3 { tab.key_repeat(key) }
    tab.key_up(key)
  }

  expect readings(tab) == ["9.0 km/h", "8.9 m"]
}

test "slowing down while she's stopped keeps the speed for riding on" {
  tab = open_lane()
  for key in ["s", "left", "s"] { tab.press(key) }
  expect readings(tab) == ["11.0 km/h", "8.5 m"]
}
