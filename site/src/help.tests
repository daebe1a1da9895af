import test_tabs
import ./helpers { open_lane, readings }

test "the toy fence shows one frame, then the next, and a jumble from too close" with test_tabs {
  tab = open_lane()
  tab.click("How it works")
  expect tab.is_visible("The gaps show frames 2, 2, 2, 2, 2.")
  tab.type("Ride along", "270")
  expect tab.is_visible("The gaps show frames 3, 3, 3, 3, 3.")
  tab.type("Drift out", "75")
  expect tab.is_visible("The gaps show frames 2, 2, 1, 3, 2.")
  tab.click("Close")
  expect not tab.is_visible("Close")
}

test "the help brakes the bicycle, and riding on goes back to her speed" with test_tabs {
  set_time_limit(120s)
  tab = open_lane()
  expect readings(tab)[0] == "11.0 km/h"
  for button in ["How it works", "Close"] {
    tab.click(button)
    expect readings(tab)[0] == "0.0 km/h"
  }

  tab.click("Ride on")
  expect readings(tab)[0] == "11.0 km/h"
}
