// The ball that stands in for a loop that can't be read must never pass for that loop.
import test_tabs { BrowserTab }
import ./helpers { choose_loop, come_back, draw_dot, open_studio, saved_file, three_green_dots }
import ./sketch { from_file }

with test_tabs

const confession = "Your saved loop couldn't be read."
const for_her_own: List<Text> = ["Save to file", "Name", "There and back", "Seen from", "Ridden at"]

fn enabled_controls(tab: BrowserTab) -> List<Text> {
  for_her_own.filter(control => tab.is_enabled(control))
}

// Spoils one word of the last loop's text.
fn spoil(tab: BrowserTab) {
  key = tab.stored_keys(:unsent).last_where(it => it.starts_with("sketch")) else panic("no loop")
  tab.store(:unsent, key, tab.stored(:unsent, key)?.replace("medium", "middling"))
}

test "the ball can't be saved, named or set in a loop's place, until she changes its frames" {
  set_time_limit(120s)
  tab = open_studio()
  tab.click("New loop")
  draw_dot(tab)
  spoil(tab)
  come_back(tab)
  choose_loop(tab, "Loop 2")
  expect tab.is_visible(confession) and enabled_controls(tab) == []
  choose_loop(tab, "Your loop")
  expect enabled_controls(tab) == for_her_own
  choose_loop(tab, "Loop 2")
  draw_dot(tab)
  expect not tab.is_visible(confession) and enabled_controls(tab) == for_her_own
}

test "a page that still shows her own drawing can save that to a file" {
  set_time_limit(120s)
  tab = open_studio()
  if each("open page", "older page") == "open page" {
    tab.store(:unsent, "sketch", three_green_dots)
    tab.store(:unsent, "sketch", "smudge")
  } else {
    tab.store(:local, "sketch", three_green_dots)
    tab.store(:unsent, "sketch", "smudge")
    come_back(tab)
  }

  expect tab.is_visible(confession) and enabled_controls(tab) == for_her_own
  expect from_file(saved_file(tab))?.cels.map(cel => cel.strokes.size) == [1, 1, 1]
}
