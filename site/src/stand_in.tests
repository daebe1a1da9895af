// The ball that stands in for a loop that can't be read must never pass for that loop.
import json
import test_tabs { BrowserTab, css }
import ./helpers {
  added_ids, choose_loop, come_back, draw_dot, first_loop, open_studio, saved_file, store_text,
  stored_text, three_green_dots, tick,
}
import ./sketch { Sketch, from_file }

with test_tabs

const confession = "Your saved loop couldn't be read."
const for_her_own: List<Text> = ["Save to file", "Name", tick, "Seen from", "Ridden at"]

fn enabled_controls(tab: BrowserTab) -> List<Text> {
  for_her_own.filter(control => tab.is_enabled(control))
}

// Spoils one word of the last loop's text.
fn spoil(tab: BrowserTab) {
  id = added_ids(tab).last() else panic("she has added no loop")
  text = stored_text(tab, id) else panic("that loop isn't saved")
  store_text(tab, id, text.replace("medium", "middling"))
}

test "the ball can't be saved, named or set in a loop's place, until she changes its frames" {
  set_time_limit(120s)
  tab = open_studio()
  tab.click("New loop")
  draw_dot(tab)
  spoil(tab)
  come_back(tab)
  choose_loop(tab, "Loop 2")
  expect tab.is_visible(confession) and enabled_controls(tab) == []
  choose_loop(tab, "Your loop")
  expect enabled_controls(tab) == for_her_own
  choose_loop(tab, "Loop 2")
  draw_dot(tab)
  expect not tab.is_visible(confession) and enabled_controls(tab) == for_her_own
}

test "a page that still shows her own drawing can save that to a file" {
  set_time_limit(120s)
  tab = open_studio()
  if each("open page", "older page") == "open page" {
    store_text(tab, first_loop, three_green_dots)
    store_text(tab, first_loop, "smudge")
  } else {
    store_text(tab, first_loop, three_green_dots, area: :local)
    store_text(tab, first_loop, "smudge")
    come_back(tab)
  }

  expect tab.is_visible(confession) and enabled_controls(tab) == for_her_own
  expect from_file(saved_file(tab))?.cels.map(cel => cel.strokes.size) == [1, 1, 1]
}

type Way = reload | open_page | missed_news | new_loop | older_page | undone_dot

// Leaves the ball on the pad, and returns the id of the unreadable loop that it stands in for.
fn show_ball(tab: BrowserTab, way: Way) -> Int {
  id = if way == :new_loop { 1 } else { first_loop }
  if way == :older_page {
    store_text(tab, first_loop, json.encode(Sketch()), area: :local)
  }

  store_text(tab, id, "smudge", is_heard: way != :missed_news)
  match way {
    :reload | :older_page => come_back(tab)
    :new_loop => tab.click(css("[role=tab]:nth-child(2)"))
    :undone_dot => {
      tab.set_storage_full(true)
      draw_dot(tab)
      tab.click("Undo")
    }
    :open_page | :missed_news => {}
  }

  id
}

test "however the ball comes to stand in, nothing but a change to its frames saves it anywhere" {
  set_time_limit(120s)
  way = Way.all[each(0..Way.all.size)]
  tab = open_studio()
  id = show_ball(tab, way)

  // A tab that has missed the news only learns of it from the first control that she tries.
  first = if way == :missed_news { each(0..for_her_own.size) } else { 0 }
  for control in for_her_own[first..] {
    if tab.is_disabled(control) { continue }
    match control {
      "Name" => tab.paste(control, "Rocket")
      "Seen from" | "Ridden at" => tab.press_in(control, "right")
      else => tab.click(control)
    }
  }

  for button in ["Frame 2", "Eraser"] { tab.click(button) }
  draw_dot(tab)
  expect tab.downloads().is_empty() and stored_text(tab, id) == "smudge"
  expect tab.is_visible(confession) and enabled_controls(tab) == []
  expect tab.value("Name") == "Your loop" and not tab.is_checked(tick)
}
