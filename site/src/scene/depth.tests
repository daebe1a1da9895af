// Where two plots' walls overlap in the view, these compare it with and without the farther one.
import test_tabs { TestColor }
import ../helpers { store_loop }
import ../program { own_screen }
import ../units { in_meters }
import ../vantage { Vantage, falling_bar, ride_out_with, stand_before_last_loop }

with test_tabs

// One wall stands 0.3 m behind its fence, and the other 6.8 m.
const near_loop = falling_bar(4, 5_000_000, 11_500)
const far_loop = falling_bar(3, 10_000_000, 4000)
const near = own_screen(near_loop)
const far = own_screen(far_loop)

// She stands at loop 2. Its neighbors, 1 and 3, are copies of it until a test puts the far loop in
// the place of one. A tiny window makes the long ride quick.
fn stand_at_near_seat(along: Int, window: (Int, Int)) -> Vantage {
  tab = ride_out_with(near_loop, near.fence.seat)
  for id in [1, 2] { store_loop(tab, id, near_loop) }
  var at = stand_before_last_loop(tab, near.fence, window)
  store_loop(tab, 3, near_loop)
  tab.resize(120, 500)
  at.ride_to(along)
  tab.resize(window.0, window.1)
  at
}

type Sight = picket | near_wall | far_wall | neither

// Where the line of sight through this column is, this far behind the fences. Here and below,
// places are in meters from the near wall's start.
fn landing(at: Vantage, x: F64, behind: Int) -> F64 {
  in_meters(at.along) + (x - at.width / 2) / at.focal_length() * (at.distance + in_meters(behind))
}

fn sight(at: Vantage, x: F64, is_high: Bool, far_start: F64, has_fences: Bool) -> Sight {
  (on_near, on_far) = (landing(at, x, near.fence.setback), landing(at, x, far.fence.setback))
  gaps = landing(at, x, 0) / in_meters(near.fence.pitch())
  if has_fences and not is_high and F64(near.first_gap()) <= gaps < F64(near.last_gap() + 1) {
    if gaps.floor_mod(1.0) * F64(near.fence.frames) > 1 { return :picket }
  }

  if not is_high and -0.2 < on_near < in_meters(near.length()) + 0.2 { return :near_wall }
  if -0.2 < on_far - far_start < in_meters(far.length()) + 0.2 { :far_wall } else { :neither }
}

// The low row is in the near wall's picture, and the high one is above its pickets.
fn colors(at: Vantage, places: [(F64, Bool)]) -> List<TestColor> {
  places.map(((x, is_high)) => at.pixel(x, at.row(if is_high { -40 } else { 100 })))
}

// Puts the far loop next to the near one, and returns all that was in sight in these columns.
fn expect_nearest_to_show(at: Vantage, neighbor: Int, from: F64, has_fences: Bool) -> Set<Sight> {
  far_start = 80 * F64(neighbor - 2)
  var places = List<(F64, Bool)>(), sights = List<Sight>()
  for step in 0..120 {
    for is_high in [false, true] {
      x = (from + 3 * F64(step)).floor()
      seen = sight(at, x - 0.25, is_high, far_start, has_fences)
      if seen != sight(at, x + 1.25, is_high, far_start, has_fences) { continue }
      places.push((x, is_high))
      sights.push(seen)
    }
  }

  without = colors(at, places)
  store_loop(at.tab, neighbor, far_loop)
  var wrong = List<(F64, Sight)>()
  for i, color in colors(at, places) {
    if (color != without[i]) != (sights[i] == :far_wall) { wrong.push((places[i].0, sights[i])) }
  }

  expect wrong == []
  store_loop(at.tab, neighbor, near_loop)
  Set.of(sights)
}

fn expect_near_in_front(at: Vantage, neighbor: Int, from: F64) {
  fenced = expect_nearest_to_show(at, neighbor, from, true)
  expect fenced.has(:picket) and fenced.has(:near_wall) and fenced.has(:far_wall)
  at.tab.click("Hide fences")
  bare = expect_nearest_to_show(at, neighbor, from, false)
  expect bare.has(:near_wall) and bare.has(:far_wall)
  at.tab.click("Show fences")
}

test "the next loop's far wall only shows above this one and past its end, behind the pickets" {
  set_time_limit(300s)
  var at = stand_at_near_seat(62_500_000, (1366, 650))
  expect_near_in_front(at, 3, at.width - 360)
  at.ride_to(64_500_000)
  expect_near_in_front(at, 3, at.width - 360)
}

test "nor does the last loop's far wall cover this one, in a window that's wide enough for both" {
  set_time_limit(300s)
  expect_near_in_front(stand_at_near_seat(20_000_000, (2400, 650)), 1, 0)
}
