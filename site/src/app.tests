import test_tabs { css, open_tab, wait }

test "the page opens on the lane" with test_tabs {
  tab = open_tab("/")
  wait(1s)
  expect tab.is_visible(css("#lane"))
}
