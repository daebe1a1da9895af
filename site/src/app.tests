import test_tabs { css, open_tab }

test "the page shows each frame of each film" with test_tabs {
  expect open_tab("/").count(css("svg")) == 6 + 8 + 6 + 5 + 7 + 5 + 4
}
