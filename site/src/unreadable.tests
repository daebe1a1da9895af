// A saved loop that can't be read is owned up to, and its text is kept. The ball that stands in for
// it must never pass for that loop.
import json
import test_tabs { BrowserTab, TabStorageArea, css }
import ./helpers {
  added_ids, choose_loop, come_back, draw_across, draw_dot, first_loop, frames_and_strokes,
  open_studio, saved_file, shelf_names, store_loop, store_text, stored_text, strokes_on_pad,
  three_green_dots, tick,
}
import ./sketch { Sketch, from_file }

with test_tabs

const unreadable = `{"cels":[],"seat":1,"pace":0}`
const confession = "Your saved loop couldn't be read."

test "a saved loop that can't be read gives way to the bouncing ball" {
  tab = open_studio()
  for button in ["Start afresh", "Wipe them"] { tab.click(button) }
  store_text(tab, first_loop, unreadable)

  // An open page keeps the last loop that it could read.
  expect strokes_on_pad(tab) == 0
  come_back(tab)
  expect strokes_on_pad(tab) == 2
}

test "the studio owns up to a loop that can't be read, until one is saved in its place" {
  set_time_limit(120s)
  (area, text) = each(
    (TabStorageArea.unsent, unreadable),
    (TabStorageArea.unsent, "smudge"),
    (TabStorageArea.local, unreadable),
  )
  tab = open_studio()
  expect not tab.is_visible(confession)
  store_text(tab, first_loop, text, area: area)
  come_back(tab)
  expect tab.is_visible(confession) and frames_and_strokes(tab) == (6, 12)
  for button in ["Frame 2", "Start afresh", "Keep them", "Ride past it"] { tab.click(button) }
  come_back(tab)
  expect tab.is_visible(confession) and stored_text(tab, first_loop, area: area) == text

  // This stroke starts under the message.
  pad = tab.bounding_box(css("#pad"))
  draw_across(tab, 10)
  expect not tab.is_visible(confession) and tab.bounding_box(css("#pad")) == pad
  come_back(tab)
  expect not tab.is_visible(confession) and frames_and_strokes(tab) == (6, 13)
  expect tab.stored_keys(area).any(key => tab.stored(area, key) == text)
}

test "the message about a loop that can't be read is for that loop alone" {
  tab = open_studio()
  store_text(tab, 1, "smudge")
  store_loop(tab, 2, Sketch.blank("Rocket"))
  come_back(tab)
  expect shelf_names(tab) == ["Your loop", "Your loop", "Rocket"]
  seen = [1, 2, 3].map(nth => {
    tab.click(css("[role=tab]:nth-child({nth})"))
    (tab.is_visible(confession), frames_and_strokes(tab))
  })

  expect seen == [(false, (6, 12)), (true, (6, 12)), (false, (4, 0))]
}

test "a save that fails doesn't take the place of a loop that can't be read" {
  set_time_limit(120s)
  area = each(TabStorageArea.unsent, TabStorageArea.local)
  tab = open_studio()
  store_text(tab, first_loop, unreadable, area: area)
  come_back(tab)
  tab.set_storage_full(true)
  draw_across(tab, 80)
  expect tab.is_visible(confession) and stored_text(tab, first_loop, area: area) == unreadable
  tab.set_storage_full(false)
  draw_across(tab, 120)
  expect not tab.is_visible(confession)

  // Her saved loop can now be read, whatever becomes of later saves.
  tab.set_storage_full(true)
  draw_across(tab, 100)
  expect not tab.is_visible(confession)
}

test "an older page's loop stands in for one that can't be read, and the studio still says so" {
  tab = open_studio()
  store_text(tab, first_loop, three_green_dots, area: :local)
  store_text(tab, first_loop, unreadable)
  expect tab.is_visible(confession)
  come_back(tab)
  expect tab.is_visible(confession) and frames_and_strokes(tab) == (3, 3)
}

const for_her_own: List<Text> = ["Save to file", "Name", tick, "Seen from", "Ridden at"]

fn enabled_controls(tab: BrowserTab) -> List<Text> {
  for_her_own.filter(control => tab.is_enabled(control))
}

// Spoils one word of the last loop's text.
fn spoil(tab: BrowserTab) {
  id = added_ids(tab).last() else panic("she has added no loop")
  text = stored_text(tab, id) else panic("that loop isn't saved")
  store_text(tab, id, text.replace("medium", "middling"))
}

test "the ball can't be saved, named or set in a loop's place, until she changes its frames" {
  set_time_limit(120s)
  tab = open_studio()
  tab.click("New loop")
  draw_dot(tab)
  spoil(tab)
  come_back(tab)
  choose_loop(tab, "Loop 2")
  expect tab.is_visible(confession) and enabled_controls(tab) == []
  choose_loop(tab, "Your loop")
  expect enabled_controls(tab) == for_her_own
  choose_loop(tab, "Loop 2")
  draw_dot(tab)
  expect not tab.is_visible(confession) and enabled_controls(tab) == for_her_own
}

test "a page that still shows her own drawing can save that to a file" {
  set_time_limit(120s)
  tab = open_studio()
  if each("open page", "older page") == "open page" {
    store_text(tab, first_loop, three_green_dots)
    store_text(tab, first_loop, "smudge")
  } else {
    store_text(tab, first_loop, three_green_dots, area: :local)
    store_text(tab, first_loop, "smudge")
    come_back(tab)
  }

  expect tab.is_visible(confession) and enabled_controls(tab) == for_her_own
  expect from_file(saved_file(tab))?.cels.map(cel => cel.strokes.size) == [1, 1, 1]
}

type Way = reload | open_page | missed_news | new_loop | older_page | undone_dot

// Leaves the ball on the pad, and returns the id of the unreadable loop that it stands in for.
fn show_ball(tab: BrowserTab, way: Way) -> Int {
  id = if way == :new_loop { 1 } else { first_loop }
  if way == :older_page {
    store_text(tab, first_loop, json.encode(Sketch()), area: :local)
  }

  store_text(tab, id, "smudge", is_heard: way != :missed_news)
  match way {
    :reload | :older_page => come_back(tab)
    :new_loop => tab.click(css("[role=tab]:nth-child(2)"))
    :undone_dot => {
      tab.set_storage_full(true)
      draw_dot(tab)
      tab.click("Undo")
    }
    :open_page | :missed_news => {}
  }

  id
}

test "however the ball comes to stand in, nothing but a change to its frames saves it anywhere" {
  set_time_limit(120s)
  way = Way.all[each(0..Way.all.size)]
  tab = open_studio()
  id = show_ball(tab, way)

  // A tab that has missed the news only learns of it from the first control that she tries.
  first = if way == :missed_news { each(0..for_her_own.size) } else { 0 }
  for control in for_her_own[first..] {
    if tab.is_disabled(control) { continue }
    match control {
      "Name" => tab.paste(control, "Rocket")
      "Seen from" | "Ridden at" => tab.press_in(control, "right")
      else => tab.click(control)
    }
  }

  for button in ["Frame 2", "Eraser"] { tab.click(button) }
  draw_dot(tab)
  expect tab.downloads().is_empty() and stored_text(tab, id) == "smudge"
  expect tab.is_visible(confession) and enabled_controls(tab) == []
  expect tab.value("Name") == "Your loop" and not tab.is_checked(tick)
}
