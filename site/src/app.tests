import test_tabs { BoundingBox, BrowserTab, css, wait }
import ./helpers { open_lane, readings, store_loop }
import ./sketch { Cel, Sketch }

with test_tabs

test "the arrow keys pedal and steer, as far as the lane's edge" {
  tab = open_lane()
  expect readings(tab) == ["11.0 km/h", "8.5 m"]
  for key in ["right", "right", "left", "up", "up", "up", "down"] { tab.press(key) }
  expect readings(tab) == ["11.5 km/h", "8.3 m"]
  tab.type("Distance", "9800000")
  for _ in 0..3 { tab.press("down") }
  expect readings(tab) == ["11.5 km/h", "10.0 m"]
}

test "a slider that has the focus moves one step, and leaves the other alone" {
  tab = open_lane()
  tab.press_in("Distance", "right")
  expect readings(tab) == ["11.0 km/h", "8.6 m"]
}

test "riding on goes back to the speed before the stop, or to a walk if there was none" {
  tab = open_lane()
  tab.click("Stop")
  expect readings(tab)[0] == "0.0 km/h"
  tab.press("s")
  expect readings(tab)[0] == "11.0 km/h"
  tab.type("Speed", "0")
  tab.click("Ride on")
  expect readings(tab)[0] == "5.0 km/h"
}

test "dragging the view pedals and steers, until the pointer is let go" {
  tab = open_lane()
  tab.point_at(css("#lane"), 300, 200)
  tab.pointer_down()
  tab.point_at(css("#lane"), 240, 160)
  expect readings(tab) == ["8.5 km/h", "7.7 m"]
  tab.pointer_up()
  tab.point_at(css("#lane"), 400, 250)
  expect readings(tab) == ["8.5 km/h", "7.7 m"]
}

test "a second finger doesn't take over a drag" {
  tab = open_lane()
  tab.finger_down(css("#lane"), 300, 200)
  tab.finger_down(css("#lane"), 100, 150, finger: 2)
  tab.finger_move(css("#lane"), 600, 250, finger: 2)
  tab.finger_up(finger: 2)
  tab.finger_move(css("#lane"), 348, 200)
  expect readings(tab) == ["13.0 km/h", "8.5 m"]
}

test "the lane and both dialogs fit a phone" {
  tab = open_lane()
  tab.resize(360, 740)
  expect not tab.overflows_horizontally(css("html"))
  for button in ["Draw a loop", "How it works"] {
    tab.click(button)
    expect not tab.overflows_horizontally(css("dialog"))
    tab.click("Close")
  }
}

// These have the widest names and the most frames.
fn fill_shelf(tab: BrowserTab) {
  var sketch = Sketch.blank("W".repeat(24))
  while sketch.can_grow() { sketch.insert(0, Cel {}) }
  for id in 1..=5 { store_loop(tab, id, sketch) }
}

fn is_inside(inner: BoundingBox, outer: BoundingBox) -> Bool {
  outer.x <= inner.x <= outer.x + outer.width - inner.width
    and outer.y <= inner.y <= outer.y + outer.height - inner.height
}

test "a full shelf moves neither the view nor the controls, and the studio has the pad in sight" {
  set_time_limit(120s)
  tab = open_lane()
  tab.click("Stop")
  (width, height) = each((1280, 800), (844, 390), (667, 375), (360, 740))
  tab.resize(width, height)
  fixtures = css("#lane, .marquee button, .handlebars, .usher")
  before = tab.bounding_boxes(fixtures)
  fill_shelf(tab)
  expect tab.count(css(".ticket")) == 12 and tab.bounding_boxes(fixtures) == before
  expect not tab.overflows_horizontally(css("html, .ticket"))

  for button in [css(".ticket:last-child"), "Draw a loop"] { tab.click(button) }
  studio = tab.bounding_box(css(".studio"))
  expect is_inside(studio, BoundingBox { x: 0, y: 0, width: F64(width), height: F64(height) })
  expect not tab.overflows_horizontally(css(".studio"))

  // On a laptop, there's nothing to scroll to.
  in_sight = if height == 800 { ".studio > *" } else { "#pad, [role=tab]" }
  expect tab.bounding_boxes(css(in_sight)).all(box => is_inside(box, studio))
  tab.click("Remove loop")
  expect not tab.overflows_horizontally(css("dialog.confirm"))
}

test "steering by a drag while she's stopped keeps the speed for riding on" {
  tab = open_lane()
  tab.click("Stop")
  tab.finger_down(css("#lane"), 300, 200)
  tab.finger_move(css("#lane"), 302, 150)
  tab.finger_up()
  tab.click("Ride on")
  expect readings(tab) == ["11.0 km/h", "7.5 m"]
}

test "a stop in the middle of a drag holds while she goes on steering" {
  tab = open_lane()
  tab.finger_down(css("#lane"), 300, 200)
  tab.press("s")
  tab.finger_move(css("#lane"), 300, 150)
  expect readings(tab) == ["0.0 km/h", "7.5 m"]
}

// A step takes a point of the view. This is the one that's under a point of the window, since a
// real finger stays where it is when the page scrolls.
fn on_view(tab: BrowserTab, window_y: F64) -> F64 { window_y - tab.bounding_box(css("#lane")).y }

test "any control does the same in the middle of a drag as it does between two drags" {
  set_time_limit(120s)
  (control, key) = each(
    ("Stop", "enter"),
    ("Stop", "left"),
    ("Stop", "up"),
    ("Speed", "end"),
    ("Distance", "home"),
    ("Show me", "enter"),
  )
  outcomes = [true, false].map(lets_go => {
    tab = open_lane()
    tab.finger_down(css("#lane"), 300, on_view(tab, 180))
    tab.finger_move(css("#lane"), 348, on_view(tab, 200))
    if lets_go { tab.finger_up() }
    tab.press_in(control, key)
    if lets_go { tab.finger_down(css("#lane"), 348, on_view(tab, 200)) }
    tab.finger_move(css("#lane"), 324, on_view(tab, 220))
    readings(tab)
  })

  expect outcomes[1] == outcomes[0]
}

test "a drag goes on from where Show me left her, whether or not the page scrolls to that button" {
  set_time_limit(120s)
  tab = open_lane()
  (width, height) = each((700, 500), (1280, 800), (400, 400))
  tab.resize(width, height)
  tab.finger_down(css("#lane"), 300, on_view(tab, 180))
  tab.finger_move(css("#lane"), 348, on_view(tab, 200))
  tab.press_in("Show me", "enter")
  tab.finger_move(css("#lane"), 324, on_view(tab, 220))
  expect readings(tab) == ["10.0 km/h", "8.9 m"]
}

test "a page that scrolls under her finger doesn't steer" {
  tab = open_lane()
  tab.finger_down(css("#lane"), 300, on_view(tab, 180))
  tab.focus(css(".ticket:last-child"))
  expect tab.bounding_box(css("#lane")).y < 0
  tab.finger_move(css("#lane"), 348, on_view(tab, 180))
  expect readings(tab) == ["13.0 km/h", "8.5 m"]
}

type Jolt = wheel | focus | resize

test "however the view is moved under the pointer, a drag counts only the pointer's own way" {
  set_time_limit(120s)
  tab = open_lane()
  tab.resize(400, 400)
  tab.point_at(css("#lane"), 200, on_view(tab, 180))
  tab.pointer_down()
  tab.point_at(css("#lane"), 224, on_view(tab, 160))
  top = tab.bounding_box(css("#lane")).y
  match Jolt.all[each(0..Jolt.all.size)] {
    :wheel => tab.scroll_by(css("#lane"), 0, 60)
    :focus => tab.focus(css(".ticket:last-child"))
    :resize => tab.resize(1000, 400)
  }

  expect tab.bounding_box(css("#lane")).y <= top - 10
  tab.point_at(css("#lane"), 248, on_view(tab, 140))
  expect readings(tab) == ["13.0 km/h", "7.7 m"]
}

test "whatever was under way, nothing happens while the tab is hidden" {
  set_time_limit(120s)
  tab = open_lane()
  for button in ["Stop", "Ride on", css(".ticket:nth-child(5)"), "Show me", "Draw a loop"] {
    tab.click(button)
    for _ in 0..4 {
      tab.hide()
      before = tab.screen()
      wait(10m)
      expect tab.screen() == before
      tab.show()
      wait(500ms)
    }
  }
}

test "holding S down keeps her stopped" {
  tab = open_lane()
  tab.key_down("s")
  tab.key_repeat("s")
  expect readings(tab)[0] == "0.0 km/h"
}

test "random use doesn't break the lane or the studio" {
  set_time_limit(120s)
  tab = open_lane()
  if each(false, true) { tab.click("Draw a loop") }
  tab.run_random_steps(25)
}
