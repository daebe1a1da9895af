// These look for ways in which her work could be lost. test/crash.py kills a real browser.
import test_tabs { TabStorageArea, wait }
import ./helpers { draw_across, open_lane }

with test_tabs

test "all that the page saves is in the one area of storage that outlasts a crash" {
  set_time_limit(120s)
  tab = open_lane()
  wait(2s)
  tab.click("Draw a loop")
  draw_across(tab, 80)
  tab.run_random_steps(15)
  expect TabStorageArea.all.filter(area => not tab.stored_keys(area).is_empty())
    == [TabStorageArea.unsent]
}
