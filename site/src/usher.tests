import test_tabs { BoundingBox, BrowserTab, css, open_blank_tab, wait }
import ./helpers { open_lane }

with test_tabs

fn advice(tab: BrowserTab) -> Text { tab.texts(css(".usher p"))[0] }

fn rows_in_gauge(tab: BrowserTab) -> Int {
  [0, 1, 2, 3, 4, 5].count(row => tab.count(css(".gauge rect[y='{row}']")) > 0)
}

test "the advice and the gauge follow the rider away from the seat and back" {
  set_time_limit(120s)
  tab = open_lane()
  expect advice(tab) == "That's it. Enjoy the show!" and rows_in_gauge(tab) == 1
  tab.type("Distance", "6000000")
  wait(2s)
  expect advice(tab) == "The picture is scrambled. Drift farther out." and rows_in_gauge(tab) == 6
  tab.click("Stop")
  wait(1s)
  expect advice(tab) == "Frozen. Ride on to roll the film, or to steer."
  tab.click("Hide fences")
  expect advice(tab) == "Without the pickets you see every frame at once."
  tab.click("Show me")
  wait(3s)
  expect advice(tab) == "That's it. Enjoy the show!" and rows_in_gauge(tab) == 1
}

test "Show me goes back along a wall that's about to end" {
  set_time_limit(120s)
  tab = open_lane()
  tab.type("Speed", "20000")
  wait(10s)
  expect advice(tab) == "It's in focus, but racing. Slow down."
  tab.click("Show me")
  wait(4s)
  expect advice(tab) == "That's it. Enjoy the show!"
}

fn layout(tab: BrowserTab) -> List<BoundingBox> { tab.bounding_boxes(css("#lane, input, button")) }

test "the gauge is hidden with the fences, and nothing else shifts" {
  set_time_limit(120s)
  tab = open_lane()
  height = each(390, 800)
  for width in [320, 360, 390, 480, 600, 700, 740, 844, 970, 1040, 1100, 1280] {
    tab.resize(width, height)
    before = layout(tab)
    tab.press("f")
    expect not tab.is_visible(css(".gauge rect"))
      and not tab.has_text(css(".usher"), "Get them level.")
    expect layout(tab) == before
    tab.click("Show fences")
    expect tab.is_visible(css(".gauge rect")) and tab.has_text(css(".usher"), "Get them level.")
    expect layout(tab) == before
  }
}

// Room is kept for the longest advice, which is the one that's given while the fences are hidden.
test "in a short window, the view, the handlebars and the usher are all in sight" {
  set_time_limit(120s)
  tab = open_blank_tab()
  if each(false, true) { tab.add_touch_screen() }
  tab.visit("/")
  for seen in ["[]", `["horse","dancer","gull","juggler","dolphins","windmill"]`] {
    tab.store(:unsent, "tickets", `{"seen":` + seen + "}")
    for (width, height) in [(844, 390), (700, 500), (667, 375), (932, 430)] {
      tab.resize(width, height)
      for _ in 0..2 {
        expect tab.bounding_box(css("#lane")).height >= F64(height) / 2
        boxes = tab.bounding_boxes(css("#lane, input, button:not(.ticket), .advice p"))
        expect boxes.size == 9 and not tab.overflows_horizontally(css("html, .advice p, .slider"))
        for box in boxes {
          expect 0 <= box.x <= F64(width) - box.width and 0 <= box.y <= F64(height) - box.height
        }

        tab.press("f")
      }
    }
  }
}
