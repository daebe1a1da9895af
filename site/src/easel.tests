// These look for ways in which her work could be lost. test/crash.py kills a real browser.
import test_tabs { TabStorageArea, css, wait }
import ./helpers { draw_across, open_lane, open_studio, strokes_on_pad }

with test_tabs

const green_dot = `{"strokes":[{"paint":"green","brush":"thin","spots":[{"x":9,"y":9}]}]}`

const three_green_dots =
  `{"seat":9000000,"pace":9000,"cels":` + "[{green_dot},{green_dot},{green_dot}]}"

test "all that the page saves is in the one area of storage that outlasts a crash" {
  set_time_limit(120s)
  tab = open_lane()
  wait(2s)
  tab.click("Draw a loop")
  draw_across(tab, 80)
  tab.run_random_steps(15)
  expect TabStorageArea.all.filter(area => not tab.stored_keys(area).is_empty())
    == [TabStorageArea.unsent]
}

test "a loop and tickets that an older page saved are kept, and added to" {
  set_time_limit(120s)
  tab = open_lane()
  tab.store(:local, "sketch", three_green_dots)
  tab.store(:local, "tickets", `{"seen":["gull"]}`)
  tab.reload()
  wait(2s)
  tab.click("Draw a loop")
  draw_across(tab, 80)
  tab.reload()
  expect tab.texts(css(".ticket.seen b")) == ["The Gallop", "The Gull", "Your loop"]
  tab.click("Draw a loop")
  expect tab.count(css(".thumbnail")) == 3 and strokes_on_pad(tab) == 2

  // The older page would still find what it left.
  expect tab.stored(:local, "sketch") == three_green_dots
}

test "a stroke that a reload interrupts is kept" {
  tab = open_studio()
  tab.point_at(css("#pad"), 20, 20)
  tab.pointer_down()
  tab.point_at(css("#pad"), 120, 20)
  tab.reload()
  tab.pointer_up()
  tab.click("Draw a loop")
  expect tab.attribute(css("#pad .current path:last-child"), "d") == "M20 20Q20 20 70 20L120 20"
}

type Interruption = reload | closed_tab | phone_call | escape | other_frame | new_frame | ride

test "however a stroke is interrupted, what she drew is there on her next visit" {
  set_time_limit(120s)
  tab = open_studio()

  // In a short window, going to a button would scroll the pad under her finger, and draw more.
  tab.resize(700, 800)
  tab.finger_down(css("#pad"), 20, 20)
  tab.finger_move(css("#pad"), 120, 20)
  drawn = tab.attribute(css("#pad .current path:last-child"), "d")
  match Interruption.all[each(0..Interruption.all.size)] {
    :reload => tab.reload()
    :closed_tab => tab.close()
    :phone_call => tab.cancel_touch()
    :escape => tab.press("escape")
    :other_frame => tab.press_in("Frame 2", "enter")
    :new_frame => tab.press_in("Add frame", "enter")
    :ride => tab.press_in("Ride past it", "enter")
  }

  later = open_studio()
  expect strokes_on_pad(later) == 3
  expect later.attribute(css("#pad .current path:last-child"), "d") == drawn
}
