// These read every wall back from the canvas, and compare it with what's traced by hand.
import test_tabs { TestColor, css, wait }
import ../helpers { remove_stored, store_loop }
import ../picture { Picture }
import ../tracing { traced_color }
import ../vantage {
  Vantage, Wall, difference, hops, make_coarse, ride_out, sketch_for, stand_before,
}

with test_tabs

const laptop = (1280, 800)
const phone = (390, 800)
const sideways_phone = (844, 390)
const small_window = (900, 620)

// A long run's strips are too thin to read one by one on a laptop. The first of these windows still
// has room for two whole pictures, and in the second even the narrowest gap is two pixels wide.
const monitor = (1600, 1150)
const tall_monitor = (1600, 1400)

fn window_for(wall: Wall, larger: (Int, Int) = tall_monitor) -> (Int, Int) {
  if wall.fence().frames > 8 { larger } else { laptop }
}

// These are heights in a picture, which is 200 high.
const heights = List.filled_by(10, i => F64(i) * 20 + 3)

// What the wall should have at this height, this many strips along.
fn wall_color(at: Vantage, frames: [Picture], strips: F64, down: F64) -> TestColor? {
  frame = at.frame_at(strips)
  across = (strips * 5 / F64(frames.size)).floor_mod(280.0)
  traced_color(frames[frame], (across, down), at.tint(frame))
}

test "every wall has its own film's drawings and tints, a frame to a strip, in order" {
  set_time_limit(300s)
  wall = Wall.all[each(0..Wall.all.size)]
  frames = wall.frames()
  at = stand_before(ride_out(wall, wall.fence().seat), wall, window_for(wall, larger: monitor))
  at.tab.click("Hide fences")

  // Every eleventh strip of two pictures comes round to each frame, whatever their number.
  var compared = 0
  for strip in 1..2 * 56 * frames.size by 11 {
    middle = F64(strip) + 0.5
    for down in heights {
      wanted = wall_color(at, frames, middle, down) else continue
      expect difference(at.pixel(at.strip_x(middle), at.row(down)), wanted) <= 2
      compared += 1
    }
  }

  expect compared >= 250
}

test "from its seat, every wall shows one frame through gaps that are one strip wide" {
  set_time_limit(300s)
  wall = Wall.all[each(0..Wall.all.size)]
  at = stand_before(ride_out(wall, wall.fence().seat), wall, window_for(wall))
  expect frames_in_sight(at) == 1
  expect_picture(at, wall.frames())
  expect_pickets(at)
}

test "the last wall of a full shelf has its own loop, and keeps it when an earlier one goes" {
  set_time_limit(300s)
  tab = ride_out(:loop_of_3, Wall.loop_of_7.fence().seat)
  for i, wall in [Wall.loop_of_4, :loop_of_5, :loop_of_6, :loop_of_8, :loop_of_7] {
    store_loop(tab, i + 1, sketch_for(wall))
  }

  at = stand_before(tab, :loop_of_7, laptop)
  expect frames_in_sight(at) == 1
  expect_picture(at, Wall.loop_of_7.frames())
  remove_stored(tab, 2)
  expect tab.count(css(".ticket")) == 11
  expect_picture(at, Wall.loop_of_7.frames())
}

test "her second loop's frames play in order on its own wall" {
  set_time_limit(300s)
  tab = ride_out(:loop_of_3, 7_000_000)
  store_loop(tab, 1, sketch_for(:black_lines))
  var at = stand_before(tab, :black_lines, laptop), played = List<Int>()
  for _ in 0..12 {
    gap = at.gaps()[0]
    lines = [0, 1, 2].filter(it => at.blur_around(gap, at.row(F64(40 + 60 * it))).r < 40)
    expect lines == [at.frame_at(gap.landing)]
    if played.last() != lines[0] { played.push(lines[0]) }
    at.ride_to(at.along + 100_000)
  }

  expect played.size >= 4
  for i in 1..played.size { expect played[i] == (played[i - 1] + 1) % 3 }
}

test "far from its seat, a wall shows every frame at once, each where perspective puts it" {
  set_time_limit(300s)
  (wall, distance) = each((Wall.windmill, 5_500_000), (Wall.loop_of_4, 7_500_000))
  at = stand_before(ride_out(wall, distance), wall, laptop)
  expect frames_in_sight(at) == at.fence.frames
  expect_picture(at, wall.frames())
}

test "on either side of a cut, the horse's gaps show the one frame that the gauge does" {
  set_time_limit(300s)
  var at = stand_before(ride_out(:horse, 8_500_000), :horse, laptop)
  for (place, frame) in [(20_150_000, 5), (20_250_000, 0), (20_600_000, 1)] {
    at.ride_to(place)
    expect at.tab.count(css(".gauge rect[y='{frame}']")) == 56
    for gap in at.gaps() {
      expect difference(at.pixel(gap.middle(), at.row(3)), at.tint(frame)) == 0
    }
  }
}

test "wherever she stops, just one of her three lines shows through the fence" {
  set_time_limit(300s)
  (window, is_coarse) = each((laptop, false), (phone, false), (laptop, true))
  tab = ride_out(:black_lines, 7_000_000)
  if is_coarse { make_coarse(tab) }
  var at = stand_before(tab, :black_lines, window)
  for stop in 0..20 {
    at.ride_to(at.along + 60_000)
    gap = at.gaps()[stop]
    clear = at.blur_around(gap, at.row(10))
    for frame, down in [40.0, 100.0, 160.0] {
      seen = at.blur_around(gap, at.row(down))
      if frame == at.frame_at(gap.landing) {
        expect seen.r < 40
      } else {
        expect seen == clear and seen.r > 150
      }
    }
  }
}

test "from any distance, on the very brink of a cut, each gap shows its own strip and no other" {
  set_time_limit(300s)
  (wall, distance) = each(
    (Wall.gull, 9_500_000),
    (Wall.gull, 5_000_000),
    (Wall.dancer, 6_000_000),
    (Wall.juggler, 8_000_000),
    (Wall.loop_of_3, 10_000_000),
    (Wall.loop_of_8, 5_000_000),
    (Wall.run_of_14, 5_000_000),
  )
  var at = stand_before(ride_out(wall, distance), wall, window_for(wall))
  for edge in [0.0, 1.0] {
    hop = hops.min_by(it => (place_in_strip(at, it.length) - edge).abs()) else panic("no hops")
    at.ride(hop)
    expect place_in_strip(at, 0).is_near(edge, 0.02)
    expect_picture(at, wall.frames())
  }
}

// How far across its strip the first gap's middle would be, after she had ridden this much farther.
fn place_in_strip(at: Vantage, farther: Int) -> F64 {
  Vantage { ..at, along: at.along + farther }.gaps()[0].landing.floor_mod(1.0)
}

test "at a wall's end, a gap shows the last strip or the bricks, and never some of each" {
  set_time_limit(300s)
  tab = ride_out(:loop_of_3, 10_000_000)
  var at = stand_before(tab, :loop_of_3, laptop)

  // This wall has five pictures, which are 840 strips. A tiny window makes the long ride quick.
  tab.resize(120, 500)
  at.ride_to(66_000_000)
  tab.resize(laptop.0, laptop.1)
  var just_past_the_end = 0
  for _ in 0..24 {
    at.ride_to(at.along + 20_000)
    for gap in at.gaps().filter(it => 837 < it.landing < 841) {
      bricks = TestColor { r: 122, g: 71, b: 68 }
      wanted = if gap.landing < 840 { at.tint(at.frame_at(gap.landing)) } else { bricks }
      for x in [gap.left + 1, gap.right - 1] {
        expect difference(at.pixel(x, at.row(100)), wanted) == 0
      }

      if 840 < gap.landing < 840.25 { just_past_the_end += 1 }
    }
  }

  expect just_past_the_end > 0
}

fn frames_in_sight(at: Vantage) -> Int {
  Set.of(at.gaps().map(gap => at.frame_at(gap.landing))).size
}

fn expect_picture(at: Vantage, frames: [Picture]) {
  var compared = 0
  for i, gap in at.gaps() {
    for down in [0, 2, 3, 6, 8].map(offset => heights[(i + offset) % heights.size]) {
      if at.row(down) < 0 or not at.is_between_rails(down) { continue }
      wanted = color_behind(at, frames, gap.landing, down) else continue
      expect difference(at.pixel(gap.middle(), at.row(down)), wanted) == 0
      compared += 1
    }
  }

  expect compared >= 100
}

// There's no glare above the wall. So there, a pixel is as much darker as a picket covers of it.
fn expect_pickets(at: Vantage) {
  gaps = at.gaps()
  row = at.row(0) - 0.24 * (gaps[0].right - gaps[0].left) / in_meters(at.fence.gap)
  first = gaps[gaps.size - 4].left.floor()
  places = List.filled_by((gaps[gaps.size - 1].right - first).to_int_clamped(), i => first + F64(i))
  fenced = places.map(x => at.pixel(x, row).b)
  at.tab.click("Hide fences")
  picket_blue = 22
  for i, x in places {
    seen = F64(fenced[i] - picket_blue) / F64(at.pixel(x, row).b - picket_blue)
    open = gaps.map(gap => max(min(gap.right, x + 1) - max(gap.left, x), 0)).sum()
    expect seen.is_near(open, 0.05)
  }
}

// What an eye makes of a gap and the pickets on either side, and what's behind them.
data Patch { behind: TestColor, blur: TestColor }

test "from its seat, every wall looks the same on a phone and on a coarse canvas, with no bands" {
  set_time_limit(300s)
  wall = Wall.all[each(0..Wall.all.size)]
  frames = wall.frames()
  tab = ride_out(wall, wall.fence().seat)
  var known = List<Patch>()
  for window in [laptop, phone, sideways_phone] {
    expect_alike(edit known, patches(stand_before(tab, wall, window), frames))
  }

  make_coarse(tab)
  for window in [small_window, phone, sideways_phone] {
    at = stand_before(tab, wall, window)
    expect at.density <= 1.5
    expect_alike(edit known, patches(at, frames))
  }
}

// Two patches with the same color behind them look the same, on one canvas or on two.
fn expect_alike(edit known: List<Patch>, found: [Patch]) {
  expect found.size >= 20
  for patch in found {
    if known.first_where(other => other.behind == patch.behind) is some(other) {
      expect difference(patch.blur, other.blur) <= 2
    } else {
      known.push(patch)
    }
  }
}

// These are taken where the picture is plain for a column to either side, as far as glare reaches.
fn patches(at: Vantage, frames: [Picture]) -> List<Patch> {
  var found = List<Patch>()
  for i, gap in at.gaps() {
    for turn in 0..heights.size {
      down = heights[(i + turn) % heights.size]
      behind = color_behind(at, frames, gap.landing, down) else continue
      beside = [gap.landing - F64(frames.size), gap.landing + F64(frames.size)]
      if beside.any(landing => color_behind(at, frames, landing, down) != behind) { continue }
      found.push(Patch { behind, blur: at.blur_around(gap, at.row(down)) })
      break
    }
  }

  found
}

// A gap shows only the strip that a line of sight through its middle meets.
fn color_behind(at: Vantage, frames: [Picture], landing: F64, down: F64) -> TestColor? {
  wall_color(at, frames, landing.floor() + 0.5, down)
}

test "her loop plays in order on a canvas where a gap is half a pixel wide" {
  set_time_limit(300s)
  tab = ride_out(:loop_of_8, 5_000_000)
  make_coarse(tab)
  at = stand_before(tab, :loop_of_8, sideways_phone)
  tab.type("Speed", "6000")

  // Her bar falls by 20 in each frame. Wherever the pictures are, it crosses one of these places.
  places = [600.0, 680.0, 760.0]
  frames = List.filled_by(8, frame => frame)
  var played = List<Int>()
  for _ in 0..27 {
    darkest = frames.min_by(frame => places.sum(x => at.pixel(x, at.row(F64(20 + 20 * frame))).r))
    if darkest is some(frame) and played.last() != frame { played.push(frame) }
    wait(100ms)
  }

  // At first, the middle of gap 0 is in line with strip 0.5 - 448 * 0.02 = -8.46, of frame 0.
  expect played == [0, 1, 2, 3, 4, 5, 6, 7, 0]
}
