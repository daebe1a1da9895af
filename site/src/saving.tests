// These look for ways in which her work could be lost. test/crash.py kills a real browser.
import test_tabs { TabStorageArea, css, wait }
import ./helpers {
  choose_loop, chosen_loop, come_back, draw_across, draw_dot, draw_with_no_room, fence_sizes,
  first_loop, frames_and_strokes, last_stroke, not_saved, notices_in, open_lane, open_studio,
  shelf_names, store_text, stored_text, strokes_by_frame, strokes_on_pad, three_green_dots, tick,
}

with test_tabs

test "all that the page saves is in the one area of storage that outlasts a crash" {
  set_time_limit(120s)
  tab = open_lane()
  wait(2s)
  tab.click("Draw a loop")
  draw_across(tab, 80)
  tab.run_random_steps(15)
  expect TabStorageArea.all.filter(area => not tab.stored_keys(area).is_empty())
    == [TabStorageArea.unsent]
}

test "a loop and tickets that an older page saved are kept, and added to" {
  set_time_limit(120s)
  tab = open_lane()
  store_text(tab, first_loop, three_green_dots, area: :local)
  tab.store(:local, "tickets", `{"seen":["gull"]}`)
  tab.reload()
  wait(2s)
  tab.click("Draw a loop")
  draw_across(tab, 80)
  tab.reload()
  expect tab.texts(css(".ticket.seen b")) == ["The Gallop", "The Gull", "Your loop"]
  tab.click("Draw a loop")
  expect tab.count(css(".thumbnail")) == 3 and strokes_on_pad(tab) == 2

  // The older page would still find what it left.
  expect stored_text(tab, first_loop, area: :local) == three_green_dots
}

test "a loop from before the shelf becomes the first, and a new one leaves it as it was" {
  set_time_limit(120s)
  tab = open_lane()
  area = each(TabStorageArea.unsent, TabStorageArea.local)
  store_text(tab, first_loop, three_green_dots, area: area)
  tab.store(area, "tickets", `{"seen":["gull"]}`)
  tab.reload()
  expect tab.count(css(".ticket")) == 7
  expect tab.texts(css(".ticket.seen :is(b, small)"))
    == ["The Gull", "9.5 m · 8.0 km/h", "Your loop", "9.0 m · 9.0 km/h"]
  for button in ["Draw a loop", "New loop"] { tab.click(button) }
  expect chosen_loop(tab) == "Loop 2" and frames_and_strokes(tab) == (4, 0)
  expect fence_sizes(tab) == "7.9 cm, 2.6 cm, 98.0 cm"
  come_back(tab)
  expect tab.count(css(".ticket")) == 8
    and stored_text(tab, first_loop, area: area) == three_green_dots
  expect chosen_loop(tab) == "Your loop" and frames_and_strokes(tab) == (3, 3)
  expect [1, 2].map(nth => tab.count(css("[role=tab]:nth-child({nth}) path"))) == [1, 0]
}

test "a stroke that a reload interrupts is kept" {
  tab = open_studio()
  tab.point_at(css("#pad"), 20, 20)
  tab.pointer_down()
  tab.point_at(css("#pad"), 120, 20)
  tab.reload()
  tab.pointer_up()
  tab.click("Draw a loop")
  expect last_stroke(tab) == "M20 20Q20 20 70 20L120 20"
}

type Interruption = reload | closed_tab | phone_call | escape | other_frame | new_frame | ride

test "however a stroke is interrupted, what she drew is there on her next visit" {
  set_time_limit(120s)
  tab = open_studio()

  // In a short window, going to a button would scroll the pad under her finger, and draw more.
  tab.resize(700, 800)
  tab.finger_down(css("#pad"), 20, 20)
  tab.finger_move(css("#pad"), 120, 20)
  drawn = last_stroke(tab)
  match Interruption.all[each(0..Interruption.all.size)] {
    :reload => tab.reload()
    :closed_tab => tab.close()
    :phone_call => tab.cancel_touch()
    :escape => tab.press("escape")
    :other_frame => tab.press_in("Frame 2", "enter")
    :new_frame => tab.press_in("Add frame", "enter")
    :ride => tab.press_in("Ride past it", "enter")
  }

  later = open_studio()
  expect strokes_on_pad(later) == 3
  expect last_stroke(later) == drawn
}

test "a notice says that a save has failed, until it has been made" {
  tab = open_studio()
  tab.set_storage_full(true)
  for y in [80.0, 100.0] { draw_across(tab, y) }
  for button in ["Frame 2", "Close", "Draw a loop"] { tab.click(button) }
  expect notices_in(tab) == [not_saved]
  tab.set_storage_full(false)
  draw_across(tab, 120)
  expect notices_in(tab) == []
  come_back(tab)
  expect frames_and_strokes(tab) == (6, 15)
}

test "with one tab, a tick saves the stroke that couldn't be saved" {
  set_time_limit(120s)
  tab = open_studio()
  draw_with_no_room(tab)
  expect notices_in(tab) == [not_saved]
  tab.click(tick)
  expect notices_in(tab) == []
  come_back(tab)
  expect frames_and_strokes(tab) == (6, 13) and tab.is_checked(tick)
}

test "a loop that couldn't be saved is saved along with the next change to any loop" {
  set_time_limit(120s)
  tab = open_studio()
  tab.set_storage_full(true)
  tab.click("New loop")
  draw_across(tab, 80)
  choose_loop(tab, "Your loop")
  expect notices_in(tab) == [not_saved]
  tab.set_storage_full(false)
  tab.click("Add frame")
  come_back(tab)
  choose_loop(tab, "Loop 2")
  expect frames_and_strokes(tab) == (4, 1)
}

test "a loop that was never saved can be removed while the storage is full, and its notice goes" {
  set_time_limit(120s)
  tab = open_studio()
  tab.set_storage_full(true)
  tab.click("New loop")
  draw_across(tab, 80)
  expect notices_in(tab) == [not_saved]
  for button in ["Remove loop", "Remove it"] { tab.click(button) }
  expect notices_in(tab) == []
  tab.set_storage_full(false)
  draw_dot(tab)
  come_back(tab)
  expect shelf_names(tab) == ["Your loop"] and strokes_by_frame(tab) == [3, 2, 2, 2, 2, 2]
}
