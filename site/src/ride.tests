import test_tabs { becomes_true, css, wait }
import ./helpers { draw_across, her_wall, open_lane, open_studio, store_loop }
import ./sketch { Sketch }

with test_tabs

test "she meets each loop's wall once, in order, while another tab adds and removes others" {
  set_time_limit(180s)
  tab = open_lane()
  tab.resize(120, 500)
  for id, name in ["Gone", "Rocket", "Comet"] { store_loop(tab, id + 1, Sketch.blank(name)) }
  tab.click(css(".ticket:nth-child(7)"))
  tab.type("Speed", "20000")
  var met: List<Text> = [her_wall(tab)]
  for second in 0..60 {
    if second == 5 { store_loop(tab, 1, none) }
    if second == 20 { tab.store(:unsent, "sketch", "removed") }
    if second == 35 { store_loop(tab, 4, Sketch.blank("Moon")) }
    wait(1s)
    if met.last() != her_wall(tab) { met.push(her_wall(tab)) }
  }

  expect met == ["Your loop", "Rocket", "Comet", "Moon", "Screen 1"]
  expect tab.is_visible("6 films to find")
}

test "Ride past it goes to the chosen loop's wall, which plays, and then The Gallop comes round" {
  set_time_limit(180s)
  tab = open_studio()
  for button in ["New loop", "Delete"] { tab.click(button) }
  for frame in 1..=3 {
    tab.click("Frame {frame}")
    draw_across(tab, F64(50 * frame))
  }

  tab.type("Name", "Rocket")
  tab.type("Seen from", "5000000")
  tab.type("Ridden at", "14000")
  tab.click("Ride past it")
  expect tab.texts(css(".ticket:nth-child(8)[aria-current=true] :is(b, small)"))
    == ["Rocket", "5.0 m · 14.0 km/h"]
  tab.resize(120, 500)
  wait(4s)
  expect tab.is_visible("That's it. Enjoy the show!")
  expect becomes_true(20s, () => her_wall(tab) != "Rocket") and her_wall(tab) == "Screen 1"
  expect tab.is_visible("6 films to find")
}
