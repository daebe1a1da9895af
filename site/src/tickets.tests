import test_tabs { BrowserTab, css, wait }
import ./helpers { her_wall, open_lane, readings }

with test_tabs

// This leaves out the last ticket, which is for her own loop.
fn punched(tab: BrowserTab) -> List<Text> {
  tab.texts(css(".ticket.seen:not(:last-child) :is(b, small)"))
}

test "a ticket is punched by watching its film, and is kept after a reload" {
  set_time_limit(120s)
  tab = open_lane()
  tab.click(css(".ticket:nth-child(2)"))
  wait(2s)
  expect her_wall(tab) == "Screen 2"
  expect punched(tab).is_empty() and tab.is_visible("6 films to find")
  tab.type("Distance", "6000000")
  tab.type("Speed", "6000")
  wait(5s)
  tab.reload()
  expect punched(tab) == ["Pirouette", "6.0 m · 6.0 km/h"] and tab.is_visible("5 films to find")
  tab.click(css(".ticket:nth-child(2)"))
  expect readings(tab) == ["6.0 km/h", "6.0 m"]
}

test "a glimpse doesn't count, and nor does a ride with the fences hidden" {
  set_time_limit(120s)
  tab = open_lane()
  wait(500ms)
  tab.click("Hide fences")
  wait(2s)
  expect punched(tab).is_empty()
  tab.click("Show fences")
  wait(2s)
  expect punched(tab) == ["The Gallop", "8.5 m · 11.0 km/h"]
}

test "the last film completes the set" {
  tab = open_lane()
  tab.store(:unsent, "tickets", `{"seen":["dancer","gull","juggler","dolphins","windmill"]}`)
  expect tab.is_visible("1 film to find")
  wait(2s)
  expect tab.is_visible("You've seen them all")
}

test "the lane comes round to the first wall again" {
  set_time_limit(120s)
  tab = open_lane()
  tab.click(css(".ticket:nth-child(6)"))
  tab.type("Speed", "20000")
  wait(27s)
  expect her_wall(tab) == "Screen 1"
}

test "a film isn't watched in a hidden tab" {
  tab = open_lane()
  tab.hide()
  wait(1m)
  tab.show()
  wait(1s)
  expect punched(tab).is_empty()
  wait(1s)
  expect punched(tab) == ["The Gallop", "8.5 m · 11.0 km/h"]
}

test "tickets that an older page saved are kept, even if her own loop's is among them" {
  tab = open_lane()
  tab.store(:unsent, "tickets", `{"seen":["own","gull"]}`)
  tab.reload()
  expect punched(tab) == ["The Gull", "9.5 m · 8.0 km/h"] and tab.is_visible("5 films to find")
}
