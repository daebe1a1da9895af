// These read every wall back from the canvas, and compare it with what's traced by hand.
import test_tabs { TestColor }
import ../picture { Picture }
import ../program { frames_of }
import ../tracing { traced_color }
import ../vantage { Vantage, Wall, difference, ride_out, sketch_for, stand_before }

with test_tabs

const laptop = (1280, 800)

// These are heights in a picture, which is 200 high.
const heights = List.filled_by(10, i => F64(i) * 20 + 3)

// What the wall should have at this height, this many strips along.
fn wall_color(at: Vantage, frames: [Picture], strips: F64, down: F64) -> TestColor? {
  frame = at.frame_at(strips)
  across = (strips * 5 / F64(frames.size)).floor_mod(280.0)
  traced_color(frames[frame], (across, down), at.tint(frame))
}

test "every wall has its own film's drawings and tints, a frame to a strip, in order" {
  set_time_limit(300s)
  wall = Wall.all[each(0..Wall.all.size)]
  frames = frames_of(wall.film(), sketch_for(wall))
  at = stand_before(ride_out(wall, wall.fence().seat), wall, laptop)
  at.tab.click("Hide fences")

  // Every eleventh strip of two pictures comes round to each frame, whatever their number.
  var compared = 0
  for strip in 1..2 * 56 * frames.size by 11 {
    middle = F64(strip) + 0.5
    for down in heights {
      wanted = wall_color(at, frames, middle, down) else continue
      expect difference(at.pixel(at.strip_x(middle), at.row(down)), wanted) <= 2
      compared += 1
    }
  }

  expect compared >= 250
}

test "from its seat, every wall shows one frame through gaps that are one strip wide" {
  set_time_limit(300s)
  wall = Wall.all[each(0..Wall.all.size)]
  at = stand_before(ride_out(wall, wall.fence().seat), wall, laptop)
  expect_picture(at, frames_of(wall.film(), sketch_for(wall)))
  expect_pickets(at)
}

fn expect_picture(at: Vantage, frames: [Picture]) {
  gaps = at.gaps()
  expect Set.of(gaps.map(gap => at.frame_at(gap.landing))).size == 1

  var compared = 0
  for i, gap in gaps {
    for down in [heights[i % 5], heights[i % 5 + 5]] {
      // A gap may be part way between two strips.
      before = wall_color(at, frames, gap.landing - 0.499, down) else continue
      after = wall_color(at, frames, gap.landing + 0.499, down) else continue

      // The next gap's glare lightens a dark one a little.
      seen = at.pixel(gap.middle(), at.row(down))
      expect is_between(seen.b, before.b, after.b) or (before.b < 50 and seen.b < 50)
      compared += 1
    }
  }

  expect compared >= 100
}

fn is_between(level: Int, a: Int, b: Int) -> Bool { min(a, b) - 2 <= level <= max(a, b) + 2 }

// There's no glare above the wall. So there, a pixel is as much darker as a picket covers of it.
fn expect_pickets(at: Vantage) {
  gaps = at.gaps()
  row = at.row(0) - 0.24 * (gaps[0].right - gaps[0].left) / in_meters(at.fence.gap)
  first = gaps[gaps.size - 4].left.floor()
  places = List.filled_by((gaps[gaps.size - 1].right - first).to_int_clamped(), i => first + F64(i))
  fenced = places.map(x => at.pixel(x, row).b)
  at.tab.click("Hide fences")
  picket_blue = 22
  for i, x in places {
    seen = F64(fenced[i] - picket_blue) / F64(at.pixel(x, row).b - picket_blue)
    open = gaps.map(gap => max(min(gap.right, x + 1) - max(gap.left, x), 0)).sum()
    expect seen.is_near(open, 0.05)
  }
}
