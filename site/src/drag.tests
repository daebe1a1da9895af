import test_tabs { BrowserTab, css }
import ./helpers { open_lane, readings }

with test_tabs

test "dragging the view pedals and steers, until the pointer is let go" {
  tab = open_lane()
  tab.point_at(css("#lane"), 300, 200)
  tab.pointer_down()
  tab.point_at(css("#lane"), 240, 160)
  expect readings(tab) == ["8.5 km/h", "7.7 m"]
  tab.pointer_up()
  tab.point_at(css("#lane"), 400, 250)
  expect readings(tab) == ["8.5 km/h", "7.7 m"]
}

test "a second finger doesn't take over a drag" {
  tab = open_lane()
  tab.finger_down(css("#lane"), 300, 200)
  tab.finger_down(css("#lane"), 100, 150, finger: 2)
  tab.finger_move(css("#lane"), 600, 250, finger: 2)
  tab.finger_up(finger: 2)
  tab.finger_move(css("#lane"), 348, 200)
  expect readings(tab) == ["13.0 km/h", "8.5 m"]
}

test "steering by a drag while she's stopped keeps the speed for riding on" {
  tab = open_lane()
  tab.click("Stop")
  tab.finger_down(css("#lane"), 300, 200)
  tab.finger_move(css("#lane"), 302, 150)
  tab.finger_up()
  tab.click("Ride on")
  expect readings(tab) == ["11.0 km/h", "7.5 m"]
}

test "a stop in the middle of a drag holds while she goes on steering" {
  tab = open_lane()
  tab.finger_down(css("#lane"), 300, 200)
  tab.press("s")
  tab.finger_move(css("#lane"), 300, 150)
  expect readings(tab) == ["0.0 km/h", "7.5 m"]
}

// A step takes a point of the view. This is the one that's under a point of the window, since a
// real finger stays where it is when the page scrolls.
fn on_view(tab: BrowserTab, window_y: F64) -> F64 { window_y - tab.bounding_box(css("#lane")).y }

test "any control does the same in the middle of a drag as it does between two drags" {
  set_time_limit(120s)
  (control, key) = each(
    ("Stop", "enter"),
    ("Stop", "left"),
    ("Stop", "up"),
    ("Speed", "end"),
    ("Distance", "home"),
    ("Show me", "enter"),
  )
  outcomes = [true, false].map(lets_go => {
    tab = open_lane()
    tab.finger_down(css("#lane"), 300, on_view(tab, 180))
    tab.finger_move(css("#lane"), 348, on_view(tab, 200))
    if lets_go { tab.finger_up() }
    tab.press_in(control, key)
    if lets_go { tab.finger_down(css("#lane"), 348, on_view(tab, 200)) }
    tab.finger_move(css("#lane"), 324, on_view(tab, 220))
    readings(tab)
  })

  expect outcomes[1] == outcomes[0]
}

test "a drag goes on from where Show me left her, whether or not the page scrolls to that button" {
  set_time_limit(120s)
  tab = open_lane()
  (width, height) = each((700, 500), (1280, 800), (400, 400))
  tab.resize(width, height)
  tab.finger_down(css("#lane"), 300, on_view(tab, 180))
  tab.finger_move(css("#lane"), 348, on_view(tab, 200))
  tab.press_in("Show me", "enter")
  tab.finger_move(css("#lane"), 324, on_view(tab, 220))
  expect readings(tab) == ["10.0 km/h", "8.9 m"]
}

test "a page that scrolls under her finger doesn't steer" {
  tab = open_lane()
  tab.finger_down(css("#lane"), 300, on_view(tab, 180))
  tab.focus(css(".ticket:last-child"))
  expect tab.bounding_box(css("#lane")).y < 0
  tab.finger_move(css("#lane"), 348, on_view(tab, 180))
  expect readings(tab) == ["13.0 km/h", "8.5 m"]
}

type Jolt = wheel | focus | resize

test "however the view is moved under the pointer, a drag counts only the pointer's own way" {
  set_time_limit(120s)
  tab = open_lane()
  tab.resize(400, 400)
  tab.point_at(css("#lane"), 200, on_view(tab, 180))
  tab.pointer_down()
  tab.point_at(css("#lane"), 224, on_view(tab, 160))
  top = tab.bounding_box(css("#lane")).y
  match Jolt.all[each(0..Jolt.all.size)] {
    :wheel => tab.scroll_by(css("#lane"), 0, 60)
    :focus => tab.focus(css(".ticket:last-child"))
    :resize => tab.resize(1000, 400)
  }

  expect tab.bounding_box(css("#lane")).y <= top - 10
  tab.point_at(css("#lane"), 248, on_view(tab, 140))
  expect readings(tab) == ["13.0 km/h", "7.7 m"]
}
