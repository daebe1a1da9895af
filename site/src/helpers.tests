import test_tabs { BrowserTab, open_blank_tab }

// A small window and few frames keep a long ride quick to test.
pub fn open_lane() -> BrowserTab {
  tab = open_blank_tab()
  tab.resize(700, 500)
  tab.visit("/")
  tab.set_frame_rate(10)
  tab
}
