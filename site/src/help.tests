import test_tabs
import ./helpers { open_lane }

test "the toy fence shows one frame, then the next, and a jumble from too close" with test_tabs {
  tab = open_lane()
  tab.click("How it works")
  expect tab.is_visible("The gaps show frames 2, 2, 2, 2, 2.")
  tab.type("Ride along", "270")
  expect tab.is_visible("The gaps show frames 3, 3, 3, 3, 3.")
  tab.type("Drift out", "75")
  expect tab.is_visible("The gaps show frames 2, 2, 1, 3, 2.")
  tab.click("Close")
  expect not tab.is_visible("Close")
}
