// There and back, from the tick in the studio to what the wall plays.
import test_tabs { BoundingBox, BrowserTab, css, wait }
import ./fence { Fence }
import ./helpers {
  choose_loop, come_back, draw_across, fence_sizes, first_loop, frames_and_strokes, open_lane,
  open_studio, store_text, strokes_on_pad, three_green_dots, tick,
}
import ./vantage { Vantage }

with test_tabs

test "a tick gives a new loop the fence for six frames, and isn't a step to undo" {
  set_time_limit(120s)
  tab = open_studio()
  expect not tab.is_checked(tick)
  tab.click("New loop")
  expect not tab.is_checked(tick) and fence_sizes(tab) == "7.9 cm, 2.6 cm, 98.0 cm"
  tab.click(tick)
  expect tab.is_checked(tick) and fence_sizes(tab) == "8.8 cm, 1.8 cm, 61.6 cm"
  expect frames_and_strokes(tab) == (4, 0) and tab.is_disabled("Undo")
  tab.click(tick)
  expect not tab.is_checked(tick) and fence_sizes(tab) == "7.9 cm, 2.6 cm, 98.0 cm"
}

test "a loop from before there was a tick can be ticked, and keeps its seat and pace" {
  set_time_limit(120s)
  tab = open_lane()
  store_text(tab, first_loop, three_green_dots)
  come_back(tab)
  expect not tab.is_checked(tick) and fence_sizes(tab) == "9.0 cm, 4.5 cm, 172.8 cm"
  tab.click(tick)
  expect fence_sizes(tab) == "10.1 cm, 3.4 cm, 126.0 cm" and frames_and_strokes(tab) == (3, 3)
  expect tab.texts(css(".ticket:last-child small")) == ["9.0 m · 9.0 km/h"]
}

test "each frame shows faintly the one that plays before it" {
  set_time_limit(120s)
  tab = open_studio()
  for control in ["New loop", tick, "Add frame"] { tab.click(control) }
  expect fence_sizes(tab) == "9.1 cm, 1.3 cm, 44.8 cm"
  for frame in 1..=5 {
    tab.click("Frame {frame}")
    draw_across(tab, F64(10 * frame))
  }

  for faint_frames in [[2, 1, 2, 3, 4], [5, 1, 2, 3, 4]] {
    for at, faint in faint_frames {
      tab.click("Frame {at + 1}")
      expect tab.attribute(css("#pad .previous path"), "d")?.starts_with("M20 {faint}0Q") == true
    }

    tab.click(tick)
  }
}

test "Undo, Redo, Start afresh and the sliders leave the tick alone" {
  set_time_limit(120s)
  tab = open_studio()
  tab.click("New loop")
  draw_across(tab, 80)
  for control in [tick, "Undo"] { tab.click(control) }
  expect strokes_on_pad(tab) == 0 and tab.is_checked(tick)
  tab.click("Redo")
  expect strokes_on_pad(tab) == 1 and tab.is_checked(tick)
  for button in ["Start afresh", "Wipe them"] { tab.click(button) }
  tab.type("Seen from", "8000000")
  expect frames_and_strokes(tab) == (4, 0) and tab.is_checked(tick)

  // Nor does unticking cost her what she could redo.
  for control in ["Undo", "Undo", tick, "Redo"] { tab.click(control) }
  expect strokes_on_pad(tab) == 1 and not tab.is_checked(tick)
}

test "each loop has its own tick, which outlasts a reload" {
  set_time_limit(120s)
  tab = open_studio()
  for control in ["New loop", tick, "New loop"] { tab.click(control) }
  expect not tab.is_checked(tick)
  for _ in 0..2 {
    ticks = ["Your loop", "Loop 2", "Loop 3"].map(name => {
      choose_loop(tab, name)
      tab.is_checked(tick)
    })

    expect ticks == [false, true, false]
    come_back(tab)
  }
}

test "Space ticks it, even in the middle of a stroke, and Ctrl+Z there undoes just the stroke" {
  set_time_limit(120s)
  tab = open_studio()
  tab.resize(900, 800)
  tab.finger_down(css("#pad"), 20, 20)
  tab.press_in(tick, "space")
  tab.finger_move(css("#pad"), 120, 20)
  tab.finger_up()
  expect tab.is_checked(tick) and frames_and_strokes(tab) == (6, 13)
  tab.press_in(tick, "ctrl+z")
  expect tab.is_checked(tick) and frames_and_strokes(tab) == (6, 12)
}

// Each frame's line is lower than the last.
fn line_height(frame: Int) -> F64 { F64(22 * frame) }

fn draw_falling_line(tab: BrowserTab, frames: Int) {
  tab.click("Thick")
  for frame in 1..=frames {
    tab.click("Frame {frame}")
    draw_across(tab, line_height(frame))
  }
}

// This gives her time to reach the seat. It's only good for finding a row, since she rides on.
fn ride_past(tab: BrowserTab, fence: Fence) -> Vantage {
  tab.click("Ride past it")
  wait(4s)
  expect tab.is_visible("That's it. Enjoy the show!")
  BoundingBox { width, height, .. } = tab.bounding_box(css("#lane"))
  Vantage { tab, fence, along: 0, distance: F64(fence.seat) / 1e6, width, height, density: 1 }
}

// The frame whose line she sees, and a star if there's a red dot below it.
fn sight(at: Vantage) -> Text {
  // Wherever the pictures are, a line crosses one of these places.
  places = [280.0, 350.0, 420.0]
  lines = [1, 2, 3, 4, 5, 6, 7, 8].filter(frame => {
    places.any(x => at.pixel(x, at.row(line_height(frame))).r < 70)
  })

  across = List.filled_by(16, i => at.pixel(F64(230 + 16 * i), at.row(165)))
  has_dot = across.any(color => color.r > 110 and color.g < 50)
  lines.map(frame => "{frame}").join("+") + if has_dot { "*" } else { "" }
}

// What she sees in one run, from frame 1 until it comes round again. A film has under ten frames a
// second, so none is missed.
fn one_run(at: Vantage) -> Text {
  var seen = List<Text>()
  for _ in 0..3 * at.fence.frames {
    now = sight(at)
    if seen.last() != now and (now == "1" or not seen.is_empty()) { seen.push(now) }
    if seen.size > 1 and now == "1" { break }
    wait(100ms)
  }

  seen.join(" ")
}

test "four frames play there and back, freeze when she stops, and show a change both ways" {
  set_time_limit(300s)
  tab = open_studio()
  tab.click("New loop")
  draw_falling_line(tab, 4)
  tab.click(tick)
  fence = Fence(6, 7_000_000, 7000)
  at = ride_past(tab, fence)
  for _ in 0..2 { expect one_run(at) == "1 2 3 4 3 2 1" }
  tab.click("Stop")
  wait(1s)
  frozen = sight(at)
  for _ in 0..6 {
    wait(100ms)
    expect sight(at) == frozen
  }

  for button in ["Draw a loop", "Frame 2", "Red"] { tab.click(button) }
  tab.point_at(css("#pad"), 140, 165)
  tab.pointer_down()
  tab.pointer_up()
  expect one_run(ride_past(tab, fence)) == "1 2* 3 4 3 2* 1"

  for control in ["Draw a loop", tick] { tab.click(control) }
  expect one_run(ride_past(tab, Fence(4, 7_000_000, 7000))) == "1 2* 3 4 1"
}

test "an old loop of three frames plays there and back" {
  set_time_limit(300s)
  tab = open_lane()
  store_text(tab, first_loop, three_green_dots)
  come_back(tab)
  draw_falling_line(tab, 3)
  tab.click(tick)
  expect one_run(ride_past(tab, Fence(4, 9_000_000, 9000))) == "1 2 3 2 1"
}

test "frames that she adds to a ticked loop join its run, up to all eight" {
  set_time_limit(300s)
  (frames, wanted) = each((5, "1 2 3 4 5 4 3 2 1"), (8, "1 2 3 4 5 6 7 8 7 6 5 4 3 2 1"))
  tab = open_studio()
  for control in ["New loop", tick] { tab.click(control) }
  for _ in 4..frames { tab.click("Add frame") }
  draw_falling_line(tab, frames)
  expect one_run(ride_past(tab, Fence(2 * frames - 2, 7_000_000, 7000))) == wanted
}
