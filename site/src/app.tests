import test_tabs { css, open_tab }

test "the page shows each frame of the gallop" with test_tabs {
  expect open_tab("/").count(css("svg")) == 6
}
