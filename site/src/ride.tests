import test_tabs { css, wait }
import ./helpers { her_wall, open_lane, store_loop }
import ./sketch { Sketch }

with test_tabs

test "she meets each loop's wall once, in order, while another tab adds and removes others" {
  set_time_limit(180s)
  tab = open_lane()
  tab.resize(120, 500)
  for id, name in ["Gone", "Rocket", "Comet"] { store_loop(tab, id + 1, Sketch.blank(name)) }
  tab.click(css(".ticket:nth-child(7)"))
  tab.type("Speed", "20000")
  var met: List<Text> = [her_wall(tab)]
  for second in 0..60 {
    if second == 5 { store_loop(tab, 1, none) }
    if second == 20 { tab.store(:unsent, "sketch", "removed") }
    if second == 35 { store_loop(tab, 4, Sketch.blank("Moon")) }
    wait(1s)
    if met.last() != her_wall(tab) { met.push(her_wall(tab)) }
  }

  expect met == ["Your loop", "Rocket", "Comet", "Moon", "Screen 1"]
  expect tab.is_visible("6 films to find")
}
