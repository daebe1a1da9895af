import test_tabs { BrowserTab, css }
import ./helpers { open_lane, readings }

with test_tabs

test "the arrow keys pedal and steer, as far as the lane's edge" {
  tab = open_lane()
  expect readings(tab) == ["11.0 km/h", "8.5 m"]
  for key in ["right", "right", "left", "up", "up", "up", "down"] { tab.press(key) }
  expect readings(tab) == ["11.5 km/h", "8.3 m"]
  tab.type("Distance", "9800000")
  for _ in 0..3 { tab.press("down") }
  expect readings(tab) == ["11.5 km/h", "10.0 m"]
}

test "a slider that has the focus moves one step, and leaves the other alone" {
  tab = open_lane()
  tab.press_in("Distance", "right")
  expect readings(tab) == ["11.0 km/h", "8.6 m"]
}

fn settings(tab: BrowserTab) -> List<Text> { tab.texts(css(".handlebars b, .marquee button")) }

test "a key that's held never takes back what it did" {
  set_time_limit(120s)
  key = commands()[each(0..commands().size)].keys
  tab = open_lane()
  before = settings(tab)
  tab.key_down(key)
  for _ in 0..4 {
    expect settings(tab) != before
    tab.key_repeat(key)
  }
}

test "an arrow that's held goes on a step at a time" {
  tab = open_lane()
  for key in ["left", "down"] {
    tab.key_down(key)
    for _ in 0..3 { tab.key_repeat(key) }
    tab.key_up(key)
  }

  expect readings(tab) == ["9.0 km/h", "8.9 m"]
}

test "slowing down while she's stopped keeps the speed for riding on" {
  tab = open_lane()
  for key in ["s", "left", "s"] { tab.press(key) }
  expect readings(tab) == ["11.0 km/h", "8.5 m"]
}

test "holding S down keeps her stopped" {
  tab = open_lane()
  tab.key_down("s")
  tab.key_repeat("s")
  expect readings(tab)[0] == "0.0 km/h"
}
