// These read the canvas back. The figures are worked out by hand for the first fence, whose gaps
// are 21.25 mm, whose strips are 22.695 mm, and whose wall is 0.578 m behind it.
import test_tabs { BrowserTab, TestColor, css, wait }
import ./helpers { draw_across, open_standing }

with test_tabs

const along = 9.0
const distance = 8.5
const setback = 0.578
const gap = 0.02125
const strip = 0.022695
const focal_length = 578.2

// The green and the blue of each of the six frames' tints.
const tints = [(186, 150), (186, 207), (198, 207), (210, 150), (210, 93), (198, 93)]

// This row of pixels passes above the jockey, where there's only the tint.
const clear_row = 100.0

fn screen_x(place: F64, depth: F64) -> F64 { 640 + (place - along) * focal_length / depth }

fn frame_at(tab: BrowserTab, x: F64) -> Int? {
  color = tab.color_at(css("#lane"), x, clear_row)
  tints.find_where(((green, blue)) => (color.g - green).abs() <= 4 and (color.b - blue).abs() <= 20)
}

test "the bare wall has one frame in each strip, repeating in order" {
  tab = open_standing()
  seen =
    List.filled_by(13, i => frame_at(tab, screen_x((F64(i) + 120.5) * strip, distance + setback)))
  expect seen.filter_map(it => it) == [5, 4, 3, 2, 1, 0, 5, 4, 3, 2, 1, 0, 5]
}

test "from the seat, the gaps right across the canvas show the same frame" {
  tab = open_standing()

  // The middle of gap 0 is in line with strip 0.5 - 9 * 0.068 / 0.022695 = -26.47, of frame 2.
  // The fence starts at gap 59, after the bare picture.
  for number in 61..144 by 3 {
    expect frame_at(tab, screen_x((F64(number) * 6 + 0.5) * gap, distance)) == 2
    picket = tab.color_at(css("#lane"), screen_x((F64(number) * 6 + 3) * gap, distance), clear_row)
    expect picket.g < 140
  }

  expect tab.count(css(".gauge rect[y='2']")) == 56
}

test "a dot, such as the jockey's head, is painted on the wall" {
  tab = open_standing()

  // In frame 0 his head is at (157, 46) of the picture's 280 by 200, which strip 191 crosses.
  color = tab.color_at(css("#lane"), screen_x(191.5 * strip, distance + setback), 177)
  expect color.r < 50 and color.g < 50
}

// Pixels from the sky, the picture, the verge, the lane and the shadow.
fn samples(tab: BrowserTab) -> List<TestColor> {
  List.filled_by(48, i => tab.color_at(css("#lane"), F64(600 + i * 37 % 90), F64(10 + i * 12)))
}

test "the brake or a speed of 0 freezes the view, even while she's steering" {
  set_time_limit(120s)
  tab = open_standing()
  at_first = samples(tab)
  tab.click("Ride on")
  tab.type("Distance", "5000000")
  wait(1s)
  if each(true, false) {
    tab.click("Stop")
    wait(500ms)
  } else {
    tab.type("Speed", "0")
    wait(1200ms)
  }

  stopped = samples(tab)
  expect stopped != at_first
  wait(3s)

  // Hiding the fences and showing them again makes sure that the view is painted afresh.
  tab.click("Hide fences")
  expect samples(tab) != stopped
  tab.click("Show fences")
  expect samples(tab) == stopped
}

test "behind the fence, the wall has the same strips as where it's bare" {
  tab = open_standing()
  tab.click("Hide fences")
  for i in 0..6 {
    expect frame_at(tab, screen_x((F64(i) + 750.5) * strip, distance + setback)) == 5 - i
  }
}

test "the canvas follows the window, and gets coarser only if riding is slow" {
  tab = open_standing()
  tab.resize(800, 500)
  wait(3s)
  expect tab.attribute(css("#lane"), "width") == "1600"
  tab.click("Ride on")
  wait(3s)
  expect tab.attribute(css("#lane"), "width") == "800"
}

test "what she draws is painted on her wall, in its own frame's strips alone" {
  set_time_limit(120s)
  tab = open_standing()
  for button in ["Draw a loop", "Start afresh", "Wipe them", "Frame 2", "Thick"] {
    tab.click(button)
  }

  draw_across(tab, 100)
  for button in ["Close", css(".ticket:last-child"), "Stop"] { tab.click(button) }

  // She's level with the end of the bare picture. Its strips are 29.925 mm wide and 9.48 m away,
  // and going back from there, they hold frames 1, 2, 3, 4, 1 and so on.
  is_inked = List.filled_by(8, i => {
    tab.color_at(css("#lane"), 640 - (F64(i) + 40.5) * 0.029925 * focal_length / 9.48, 290).r < 128
  })

  expect is_inked == [false, true, false, false, false, true, false, false]
}

test "riding slowly plays every frame on the canvas, in order" {
  set_time_limit(120s)
  tab = open_standing()
  tab.set_frame_rate(26)
  tab.type("Speed", "3000")
  var played: List<Int> = []

  // A whole loop takes 2 m of lane, which is 2.6 seconds from a standing start.
  for _ in 0..24 {
    // One gap is somewhere in these nine pixels, and it's the brightest of them.
    places = List.filled_by(18, i => 900 + F64(i) / 2)
    in_gap = places.max_by(x => tab.color_at(css("#lane"), x, clear_row).r) else continue
    if frame_at(tab, in_gap) is some(frame) and played.last() != frame { played.push(frame) }
    wait(116ms)
  }

  expect played == [2, 3, 4, 5, 0, 1, 2]
}
