// Puts the rider at a known place before any wall, and traces by hand what she should see there.
// It takes a fence's sizes and the bicycle's motion from the rules, and shares none of the code
// that paints the scene.
import test_tabs { BrowserTab, TestColor, css, open_blank_tab, wait }
import ./bicycle { Bicycle }
import ./fence { Fence, Pace, Seat }
import ./helpers { first_loop, store_loop }
import ./lane { Film }
import ./picture { Picture, tint_of }
import ./program { film_frames, film_screen, own_screen }
import ./sketch { Cel, Sketch, Spot, Stroke }
import ./units { Distance, Eye, in_meters }

// The six films, a drawn loop of each length, the longer runs that There and back makes, and a loop
// in which any ghost is plain to see.
pub type Wall =
  | horse
  | dancer
  | gull
  | juggler
  | dolphins
  | windmill
  | loop_of_3
  | loop_of_4
  | loop_of_5
  | loop_of_6
  | loop_of_7
  | loop_of_8
  | run_of_10
  | run_of_12
  | run_of_14
  | black_lines

pub fn Wall.frames(self) -> List<Picture> {
  if Film.from_name(@name) is some(film) { return film_frames(film) }
  sketch = sketch_for(self)
  drawn = sketch.cels.map(cel => cel.picture())
  if sketch.is_there_and_back { drawn + drawn[1..drawn.size - 1].reversed() } else { drawn }
}

// These take in the four corners of what can be ordered, and the narrowest gap of all.
pub table sketch_for(wall: Wall) -> Sketch {
  :loop_of_3   => falling_bar(3, 10_000_000, 4000)
  :loop_of_4   => falling_bar(4, 5_000_000, 4000)
  :loop_of_5   => falling_bar(5, 10_000_000, 14_000)
  :loop_of_7   => falling_bar(7, 8_200_000, 6789)
  :loop_of_8   => falling_bar(8, 5_000_000, 14_000)
  :run_of_10   => ticked(falling_bar(6, 10_000_000, 4000))
  :run_of_12   => ticked(falling_bar(7, 7_000_000, 7000))
  :run_of_14   => ticked(falling_bar(8, 5_000_000, 12_500))
  :black_lines => black_lines()
  else         => Sketch()
}

pub fn falling_bar(frames: Int, seat: Seat, pace: Pace) -> Sketch {
  var sketch = Sketch()
  while sketch.cels.size > frames { sketch.remove(0) }
  while sketch.cels.size < frames { sketch.insert(0, Cel {}) }
  for frame in 0..frames {
    y = i16(20 + 20 * frame)
    spots: List<Spot> = [Spot { x: 20, y }, Spot { x: 180, y }]
    sketch.redraw(frame, Cel { strokes: [Stroke { paint: :blue, brush: :medium, spots }] })
  }

  sketch.seat = seat
  sketch.pace = pace
  sketch
}

fn ticked(take sketch: Sketch) -> Sketch {
  sketch.is_there_and_back = true
  sketch
}

fn black_lines() -> Sketch {
  var sketch = Sketch()
  while sketch.cels.size > 3 { sketch.remove(0) }
  for frame in 0..3 {
    y = i16(40 + 60 * frame)
    spots: List<Spot> = [Spot { x: 0, y }, Spot { x: 280, y }]
    sketch.redraw(frame, Cel { strokes: [Stroke { paint: :ink, brush: :thick, spots }] })
  }

  sketch
}

pub fn ride_out(wall: Wall, distance: Distance) -> BrowserTab {
  ride_out_with(sketch_for(wall), distance)
}

// Opens the page with this as her first loop, and stops the bicycle at this distance. The window is
// tiny, to make that quick.
pub fn ride_out_with(sketch: Sketch, distance: Distance) -> BrowserTab {
  tab = open_blank_tab()
  tab.set_reduced_motion(true)
  tab.resize(120, 500)
  tab.visit("/")
  store_loop(tab, first_loop, sketch)
  tab.set_frame_rate(26)
  tab.type("Distance", "{distance}")
  tab.type("Speed", "20000")

  // This is eight meters of lane, which is enough to drift to either edge.
  wait(2300ms)
  tab.click("Stop")
  wait(600ms)
  tab
}

// Rides on at so few frames a second that the page gives up on a sharp canvas, and stops again.
pub fn make_coarse(tab: BrowserTab) {
  tab.resize(120, 500)
  tab.set_frame_rate(10)
  tab.type("Speed", "500")
  wait(2500ms)
  tab.click("Stop")
  wait(200ms)
}

pub fn Wall.fence(self) -> Fence {
  (Film.from_name(@name).map(film_screen) else own_screen(sketch_for(self))).fence
}

// She stands `along` from the start of the wall. Sizes are in the canvas's own pixels,
// and `density` is how many of those there are to one of the page's.
pub data Vantage {
  tab: BrowserTab,
  fence: Fence,
  along: Int,
  distance: F64,
  width: F64,
  height: F64,
  density: F64,
}

// Takes a standing rider to the end of the wall's first picture, in a window of this size. A drawn
// loop has to be the last on her shelf.
pub fn stand_before(tab: BrowserTab, wall: Wall, window: (Int, Int)) -> Vantage {
  film = Film.from_name(wall.name) else return stand_before_last_loop(tab, wall.fence(), window)
  follow_ticket(tab, css(".ticket:nth-child({Int(film) + 1})"), wall.fence(), window)
}

pub fn stand_before_last_loop(tab: BrowserTab, fence: Fence, window: (Int, Int)) -> Vantage {
  follow_ticket(tab, css(".ticket:last-child"), fence, window)
}

fn follow_ticket(tab: BrowserTab, ticket: Str, fence: Fence, window: (Int, Int)) -> Vantage {
  distance = in_meters(tab.value("Distance").to_int() else panic("the slider has no value"))
  tab.click(ticket)

  // A punched ticket sets her going, but no time has passed yet.
  if tab.is_visible("Stop") { tab.click("Stop") }
  tab.resize(window.0, window.1)
  wait(100ms)
  (width, height) = (canvas_size(tab, "width"), canvas_size(tab, "height"))
  density = width / tab.bounding_box(css("#lane")).width
  Vantage { tab, fence, along: fence.picture_width(), distance, width, height, density }
}

// She pedals for some tenths of a second, and brakes. It's over before the canvas can get coarse.
pub data Hop { speed: Int, tenths: Int, length: Int }

pub const hops = List.filled_by(24 * 14, i => hop_of(500 * (i / 14 + 1), i % 14 + 1))

fn hop_of(speed: Int, tenths: Int) -> Hop {
  var bicycle = Bicycle(Eye { along: 0, distance: 5_000_000 }, 0)
  bicycle.pedal(speed)
  for _ in 0..tenths { bicycle.roll(100) }
  bicycle.is_braking = true
  while bicycle.speed > 0 { bicycle.roll(100) }
  Hop { speed, tenths, length: bicycle.eye.along }
}

pub fn Vantage.ride(edit self, hop: Hop) {
  @tab.set_frame_rate(10)
  wait(200ms)
  @tab.type("Speed", "{hop.speed}")
  wait(100ms * hop.tenths)
  @tab.click("Stop")
  wait(400ms)
  @along += hop.length
}

// She stops less than 14 mm short, since that's the shortest hop.
pub fn Vantage.ride_to(edit self, place: Int) {
  loop {
    left = place - @along
    hop = hops.filter(it => it.length <= left).max_by(it => it.length) else return
    @ride(hop)
  }
}

fn canvas_size(tab: BrowserTab, side: Str) -> F64 {
  tab.attribute(css("#lane"), side)?.to_float() else panic("the canvas has no size")
}

pub fn Vantage.pixel(self, x: F64, y: F64) -> TestColor {
  @tab.color_at(css("#lane"), (x.floor() + 0.5) / @density, (y.floor() + 0.5) / @density)
}

pub fn Vantage.focal_length(self) -> F64 { min(0.98 * @height, 1.1 * @width) }

fn Vantage.wall_depth(self) -> F64 { @distance + in_meters(@fence.setback) }

fn Vantage.x(self, place: F64, depth: F64) -> F64 {
  @width / 2 + (place - in_meters(@along)) * @focal_length() / depth
}

// The place that's this many strips from the start of the wall.
pub fn Vantage.strip_x(self, strips: F64) -> F64 {
  @x(strips * in_meters(@fence.strip), @wall_depth())
}

// How far above her eye this part of a picture is. `down` is 0 at its top, and 200 at its foot.
fn Vantage.rise(self, down: F64) -> F64 {
  0.25 + (200 - down) / 280 * in_meters(@fence.picture_width()) - 1.5
}

pub fn Vantage.row(self, down: F64) -> F64 {
  @height / 2 + @focal_length() * (0.23 - 1 / @distance - @rise(down) / @wall_depth())
}

// The rails frame the picture from the seat, so from farther out they hide its top and its foot.
pub fn Vantage.is_between_rails(self, down: F64) -> Bool {
  from_seat = F64(@fence.seat) / F64(@fence.seat + @fence.setback)
  @rise(200) * from_seat < @rise(down) * @distance / @wall_depth() < @rise(0) * from_seat
}

// A gap's two edges on the canvas. Its middle is in line with the place that's `landing` strips
// along the wall.
pub data Gap { left: F64, right: F64, landing: F64 }

pub fn Gap.middle(self) -> F64 { (@left + @right) / 2 }

// The gaps from just past her to just short of the canvas's edge.
pub fn Vantage.gaps(self) -> List<Gap> {
  (along, width) = (in_meters(@along), in_meters(@fence.gap))
  pitch = width * F64(@fence.frames)
  var gaps = List<Gap>(), start = ((along / pitch).floor() + 2) * pitch
  while @x(start + 2 * pitch, @distance) < @width {
    landing = along + (start + width / 2 - along) * @wall_depth() / @distance
    gaps.push(Gap {
      left: @x(start, @distance),
      right: @x(start + width, @distance),
      landing: landing / in_meters(@fence.strip),
    })

    start += pitch
  }

  gaps
}

// The average color from the middle of the picket before this gap to the middle of the next.
pub fn Vantage.blur_around(self, gap: Gap, y: F64) -> TestColor {
  pitch = (gap.right - gap.left) * F64(@fence.frames)
  (from, to) = (gap.middle() - pitch / 2, gap.middle() + pitch / 2)
  var red = 0.0, green = 0.0, blue = 0.0, x = from.floor()
  while x < to {
    (color, share) = (@pixel(x, y), (min(x + 1, to) - max(x, from)) / pitch)
    red += F64(color.r) * share
    green += F64(color.g) * share
    blue += F64(color.b) * share
    x += 1
  }

  nearest_color(red, green, blue)
}

// The frame that belongs this many strips along the wall.
pub fn Vantage.frame_at(self, strips: F64) -> Int {
  (-1 - strips.floor().to_int_clamped()).floor_mod(@fence.frames)
}

pub fn Vantage.tint(self, frame: Int) -> TestColor {
  tint = tint_of(frame, @fence.frames)
  TestColor { r: tint.red(), g: tint.green(), b: tint.blue() }
}

fn nearest_color(red: F64, green: F64, blue: F64) -> TestColor {
  TestColor {
    r: red.round().to_int_clamped(),
    g: green.round().to_int_clamped(),
    b: blue.round().to_int_clamped(),
  }
}

// The most that two colors differ by in red, green or blue.
pub fn difference(a: TestColor, b: TestColor) -> Int {
  max((a.r - b.r).abs(), max((a.g - b.g).abs(), (a.b - b.b).abs()))
}
