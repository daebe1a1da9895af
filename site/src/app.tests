import test_tabs { BoundingBox, BrowserTab, css, wait }
import ./helpers { open_lane, readings, store_loop }
import ./sketch { Cel, Sketch }

with test_tabs

test "riding on goes back to the speed before the stop, or to a walk if there was none" {
  tab = open_lane()
  tab.click("Stop")
  expect readings(tab)[0] == "0.0 km/h"
  tab.press("s")
  expect readings(tab)[0] == "11.0 km/h"
  tab.type("Speed", "0")
  tab.click("Ride on")
  expect readings(tab)[0] == "5.0 km/h"
}

test "the lane and both dialogs fit a phone" {
  tab = open_lane()
  tab.resize(360, 740)
  expect not tab.overflows_horizontally(css("html"))
  for button in ["Draw a loop", "How it works"] {
    tab.click(button)
    expect not tab.overflows_horizontally(css("dialog"))
    tab.click("Close")
  }
}

// These have the widest names and the most frames.
fn fill_shelf(tab: BrowserTab) {
  var sketch = Sketch.blank("W".repeat(24))
  while sketch.can_grow() { sketch.insert(0, Cel {}) }
  for id in 1..=5 { store_loop(tab, id, sketch) }
}

fn is_inside(inner: BoundingBox, outer: BoundingBox) -> Bool {
  outer.x <= inner.x <= outer.x + outer.width - inner.width
    and outer.y <= inner.y <= outer.y + outer.height - inner.height
}

test "a full shelf moves neither the view nor the controls, and the studio has the pad in sight" {
  set_time_limit(120s)
  tab = open_lane()
  tab.click("Stop")
  (width, height) = each((1280, 800), (844, 390), (667, 375), (360, 740))
  tab.resize(width, height)
  fixtures = css("#lane, .marquee button, .handlebars, .usher")
  before = tab.bounding_boxes(fixtures)
  fill_shelf(tab)
  expect tab.count(css(".ticket")) == 12 and tab.bounding_boxes(fixtures) == before
  expect not tab.overflows_horizontally(css("html, .ticket"))

  for button in [css(".ticket:last-child"), "Draw a loop"] { tab.click(button) }
  studio = tab.bounding_box(css(".studio"))
  expect is_inside(studio, BoundingBox { x: 0, y: 0, width: F64(width), height: F64(height) })
  expect not tab.overflows_horizontally(css(".studio"))

  // On a laptop, there's nothing to scroll to.
  in_sight = if height == 800 { ".studio > *" } else { "#pad, [role=tab]" }
  expect tab.bounding_boxes(css(in_sight)).all(box => is_inside(box, studio))
  tab.click("Remove loop")
  expect not tab.overflows_horizontally(css("dialog.confirm"))
}

test "whatever was under way, nothing happens while the tab is hidden" {
  set_time_limit(120s)
  tab = open_lane()
  for button in ["Stop", "Ride on", css(".ticket:nth-child(5)"), "Show me", "Draw a loop"] {
    tab.click(button)
    for _ in 0..4 {
      tab.hide()
      before = tab.screen()
      wait(10m)
      expect tab.screen() == before
      tab.show()
      wait(500ms)
    }
  }
}

test "random use doesn't break the lane or the studio" {
  set_time_limit(120s)
  tab = open_lane()
  if each(false, true) { tab.click("Draw a loop") }
  tab.run_random_steps(25)
}
