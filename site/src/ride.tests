import test_tabs { BrowserTab, TestColor, becomes_true, css, wait }
import ./helpers {
  chosen_loop, draw_across, first_loop, her_wall, open_lane, open_studio, readings, remove_stored,
  shelf_names, store_loop,
}
import ./sketch { Sketch }

with test_tabs

test "she meets each loop's wall once, in order, while another tab adds and removes others" {
  set_time_limit(180s)
  tab = open_lane()
  tab.resize(120, 500)
  for id, name in ["Gone", "Rocket", "Comet"] { store_loop(tab, id + 1, Sketch.blank(name)) }
  tab.click(css(".ticket:nth-child(7)"))
  tab.type("Speed", "20000")
  var met: List<Text> = [her_wall(tab)]
  for second in 0..60 {
    if second == 5 { remove_stored(tab, 1) }
    if second == 20 { remove_stored(tab, first_loop) }
    if second == 35 { store_loop(tab, 4, Sketch.blank("Moon")) }
    wait(1s)
    if met.last() != her_wall(tab) { met.push(her_wall(tab)) }
  }

  expect met == ["Your loop", "Rocket", "Comet", "Moon", "Screen 1"]
  expect tab.is_visible("6 films to find")
}

test "Ride past it goes to the chosen loop's wall, which plays, and then The Gallop comes round" {
  set_time_limit(180s)
  tab = open_studio()
  for button in ["New loop", "Delete"] { tab.click(button) }
  for frame in 1..=3 {
    tab.click("Frame {frame}")
    draw_across(tab, F64(50 * frame))
  }

  tab.type("Name", "Rocket")
  tab.type("Seen from", "5000000")
  tab.type("Ridden at", "14000")
  tab.click("Ride past it")
  expect tab.texts(css(".ticket:nth-child(8)[aria-current=true] :is(b, small)"))
    == ["Rocket", "5.0 m · 14.0 km/h"]
  tab.resize(120, 500)
  wait(4s)
  expect tab.is_visible("That's it. Enjoy the show!")
  expect becomes_true(20s, () => her_wall(tab) != "Rocket") and her_wall(tab) == "Screen 1"
  expect tab.is_visible("6 films to find")
}

test "Ride past it brings the fences back, and heads for the loop's seat and pace" {
  set_time_limit(120s)
  tab = open_lane()
  for button in ["Hide fences", "Draw a loop", "Ride past it"] { tab.click(button) }
  expect tab.is_visible("Hide fences") and tab.is_visible(css(".gauge rect"))
  expect her_wall(tab) == "Your loop" and readings(tab) == ["7.0 km/h", "7.0 m"]
}

// Pixels from all over the view, of a window that's 700 by 500.
fn view_of(tab: BrowserTab) -> List<TestColor> {
  wait(200ms)
  List.filled_by(140, i => tab.color_at(css("#lane"), F64(i * 5), F64(i * 37 % 280)))
}

// A ticket sets her going, but no time passes before she stops.
fn stand_at(tab: BrowserTab, screen: Int) {
  tab.click(css(".ticket:nth-child({screen})"))
  if tab.is_visible("Stop") { tab.click("Stop") }
}

test "on the second lap, adding or removing a loop leaves the view exactly as it was" {
  set_time_limit(180s)
  tab = open_lane()
  tab.resize(120, 500)
  tab.click(css(".ticket:last-child"))
  tab.type("Speed", "20000")

  // That's 105 m, from 7 m along her wall to about 30 m along The Gallop's.
  wait(19s)
  tab.click("Stop")
  wait(1s)
  tab.resize(700, 500)
  before = view_of(tab)
  for buttons in ["New loop", "Remove loop,Remove it"] {
    tab.click("Draw a loop")
    for button in buttons.split(',') { tab.click(button) }
    tab.click("Close")
    expect her_wall(tab) == "Screen 1" and view_of(tab) == before
  }
}

test "if her wall is removed, she's put where the next one's fence begins" {
  set_time_limit(180s)
  tab = open_studio()
  for button in ["New loop", "New loop", "Add frame", "Close"] { tab.click(button) }
  tab.type("Distance", "7000000")
  tab.click(css(".ticket:nth-child(8)"))
  wait(3s)
  tab.click("Draw a loop")
  wait(1s)
  expect chosen_loop(tab) == "Loop 2"
  tab.click("Remove loop")
  tab.press("escape")
  expect shelf_names(tab) == ["Your loop", "Loop 2", "Loop 3"]
  for button in ["Remove loop", "Remove it"] { tab.click(button) }
  expect chosen_loop(tab) == "Loop 3"
  tab.click("Close")
  expect her_wall(tab) == "Loop 3" and tab.texts(css(".ticket:nth-child(8) b")) == ["Loop 3"]
  at_loop_3 = view_of(tab)
  stand_at(tab, 8)
  expect view_of(tab) == at_loop_3
  for button in ["Draw a loop", "Remove loop", "Remove it"] { tab.click(button) }
  expect tab.is_disabled("Remove loop")
  tab.click("Close")
  at_the_gallop = view_of(tab)
  expect her_wall(tab) == "Screen 1" and at_the_gallop != at_loop_3
  stand_at(tab, 1)
  expect view_of(tab) == at_the_gallop
}
