import test_tabs { BrowserTab }
import ./helpers { open_studio }
import ./picture { Paint }
import ./sketch { Brush }

with test_tabs

fn marked_tools(tab: BrowserTab) -> List<Text> {
  tools = Paint.all.map(it => "{it.label}") + Brush.all.map(it => "{it.label}") + ["Eraser"]
  tools.filter(tool => tab.attribute(tool, "aria-pressed") == "true")
}

test "the eraser is put down for a paint, a brush or a wipe, and her paint and brush come back" {
  set_time_limit(120s)
  tab = open_studio()
  tab.click("Eraser")
  expect marked_tools(tab) == ["Eraser"]
  tab.click("Green")
  expect marked_tools(tab) == ["Green", "Medium"]
  for button in ["Eraser", "Thin"] { tab.click(button) }
  expect marked_tools(tab) == ["Green", "Thin"]
  for button in ["Eraser", "Start afresh", "Keep them"] { tab.click(button) }
  expect marked_tools(tab) == ["Eraser"]
  for button in ["Start afresh", "Wipe them"] { tab.click(button) }
  expect marked_tools(tab) == ["Green", "Thin"]
}
