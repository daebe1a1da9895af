// The geometry of a fence and the wall behind it. Both are measured from where the wall starts.
import ./strips {
  FrameCount, columns, fewest_frames, frame_after, frame_of, frames_are_in_order, frames_repeat,
  longest_run, most_frames,
}
import ./units { Distance, Eye, Speed, farthest, km_per_hour, meter, millimeter, nearest }

// A fence is built to show this many frames a second, at its film's own speed.
pub const film_rate = 9

// Rounding may leave it anywhere between these, which are in frames an hour.
const slowest_rate = 81 * 360
const fastest_rate = 98 * 360

// A wall's setback is a whole number of these parts of the seat's distance. That keeps every other
// length whole too. A long run's wall can stand so few of the usual parts behind its fence that
// rounding spoils the rate, and then it gets the fine ones.
const usual_parts = 250
const fine_parts = 2 * usual_parts

// Whether rounding to these parts is sure to keep the rate, at every seat and pace.
fn always_keeps_rate(frames: FrameCount, parts: Int) -> Bool {
  parts == fine_parts or frames <= most_frames
}

// The narrowest gaps are for the most frames at the nearest seat, and the widest is the reverse.
const narrowest_usual_gap = grain_of(most_frames, nearest, usual_parts) * usual_parts
const narrowest_fine_gap = grain_of(longest_run, nearest, fine_parts) * fine_parts
const widest_gap = grain_of(fewest_frames, farthest, usual_parts) * usual_parts

expect (narrowest_usual_gap, narrowest_fine_gap, widest_gap) == (9250, 5000, 50_000)

// A strip is wider than its gap. So the narrowest picture has 56 columns of 14 strips that are each
// over 5 mm, which comes to a little more than this.
const narrowest_picture = 3900 * millimeter

// Five pictures of this width just fill the 71 m that a plot has for its wall.
const widest_picture = 14_200 * millimeter

pub const slowest_pace = 4 * km_per_hour
pub const fastest_pace = 14 * km_per_hour

// What a fence can be ordered for. A seat is the distance from which the picture resolves.
pub type Seat = Distance where it % millimeter == 0
pub type Pace = Speed where slowest_pace <= it <= fastest_pace

pub type Fence {
  pub readonly frames: FrameCount,
  pub readonly seat: Distance,  // The type says that the seat is on the lane.
  pub readonly gap: Int,        // This is the opening between two pickets.
  pub readonly strip: Int,      // This is the width of one strip on the wall.
  pub readonly setback: Int,    // The wall stands this far behind the fence.
}
  claim 0 < @gap < @strip < meter and 0 < @setback < @seat
  claim 1000 * @pitch() <= 15 * @seat
  // Seen from the seat, a gap is exactly as wide as one strip.
  claim @gap * (@seat + @setback) == @strip * @seat

// Sizes a fence whose picture resolves from `seat`, and plays at the film rate at `pace`.
pub fn Fence.new(frames: FrameCount, seat: Seat, pace: Pace) -> Fence {
  // These hold for any order that can be saved, and not just for the sliders' steps.
  claim never panics
  claim result.frames == frames and result.seat == seat
  claim result.is_built_for(pace)
  claim narrowest_picture <= result.picture_width() <= widest_picture

  // A film or an unticked loop always gets the usual rounding. The 8 and the 250 are spelled out,
  // so that this fails if a changed constant would resize those fences.
  claim if frames <= 8 {
    result == rounded_fence(frames, seat, pace, 250) and 4 * meter <= result.picture_width()
  }

  usual = rounded_fence(frames, seat, pace, usual_parts)
  keeps_rate = always_keeps_rate(frames, usual_parts)
    or slowest_rate <= usual.frames_an_hour(pace, seat) < fastest_rate
  if keeps_rate { usual } else { rounded_fence(frames, seat, pace, fine_parts) }
}

fn rounded_fence(frames: FrameCount, seat: Seat, pace: Pace, parts: Int) -> Fence {
  proved require parts == usual_parts or parts == fine_parts
  claim never panics
  claim result.frames == frames and result.seat == seat
  claim narrowest_picture <= result.picture_width() <= widest_picture
  claim if frames <= most_frames and parts == usual_parts { 4 * meter <= result.picture_width() }
  claim if always_keeps_rate(frames, parts) { result.is_built_for(pace) }

  grain = grain_of(frames, seat, parts)
  gap = grain * parts

  // By similar triangles, the rider passes gap * (seat + setback) / setback in each frame.
  stride = pace * meter / 3600 / film_rate
  depth = rounded_quotient(gap * parts, stride - gap)
  if always_keeps_rate(frames, parts) {
    proof rounding_keeps_the_rate(gap, parts, pace, stride, depth)
  }

  prove seat == seat / parts * parts
  Fence { frames, seat, gap, strip: grain * (parts + depth), setback: seat / parts * depth }
}

// One part of a gap. Pickets are spaced at 1.5% of the seat's distance, so all pictures look about
// the same size.
fn grain_of(frames: FrameCount, seat: Seat, parts: Int) -> Int { seat * 15 / 1000 / parts / frames }

// From the seat and at this pace, between 8.1 and 9.8 frames go by in a second. These are spelled
// out too, so that a change to `slowest_rate` or `fastest_rate` can't loosen the rule.
pub spec fn Fence.is_built_for(self, pace: Int) -> Bool {
  tenths = 10 * pace * meter * @setback
  scale = 3600 * @seat * @strip
  81 * scale <= tenths <= 98 * scale
}

fn rounded_quotient(amount: Int, divisor: Int) -> Int { (amount + divisor / 2) / divisor }

// The length from the start of one gap to the start of the next.
pub fn Fence.pitch(self) -> Int { @frames * @gap }

pub fn Fence.picket(self) -> Int { @pitch() - @gap }

pub fn Fence.picture_width(self) -> Int { columns * @frames * @strip }

// Where a line of sight meets the wall, if it crosses the fence at `point`. It's multiplied by the
// eye's distance, which keeps it whole.
fn Fence.landing(self, point: Int, eye: Eye) -> Int {
  point * (eye.distance + @setback) - eye.along * @setback
}

fn Fence.strip_behind(self, point: Int, eye: Eye) -> Int {
  @landing(point, eye).floor_div(eye.distance * @strip)
}

// The gap with this number shows one strip, which a line of sight through its middle meets.
pub fn Fence.strip_through(self, gap_number: Int, eye: Eye) -> Int {
  @strip_behind(gap_number * @pitch() + @gap / 2, eye)
}

pub fn Fence.frame_through(self, gap_number: Int, eye: Eye) -> Int {
  frame_of(@strip_through(gap_number, eye), @frames)
}

// How many whole frames would go by in an hour.
pub fn Fence.frames_an_hour(self, speed: Speed, distance: Distance) -> Int {
  speed * meter * @setback / (distance * @strip)
}

// These limits keep the arithmetic inside an Int, and are far beyond the ends of any fence.
spec fn is_in_range(eye: Eye, gap_number: Int) -> Bool {
  -1000 * meter <= eye.along <= 1000 * meter and -10_000 <= gap_number <= 10_000
}

// From the seat, every gap shows the same frame, wherever along the lane the rider is.
pub proof fn picture_resolves(fence: Fence, eye: Eye, gap_number: Int) {
  require eye.distance == fence.seat and is_in_range(eye, gap_number)
  claim fence.frame_through(gap_number, eye) == fence.frame_through(0, eye)

  first = fence.gap / 2
  other = gap_number * fence.pitch() + first
  strips_apart = gap_number * fence.frames
  scale = eye.distance * fence.strip
  prove fence.landing(other, eye) == fence.landing(first, eye) + strips_apart * scale
  quotient_shifts(fence.landing(first, eye), strips_apart, scale)
  frames_repeat(
    fence.strip_behind(first, eye),
    fence.strip_behind(other, eye),
    gap_number,
    fence.frames,
  )
}

// From the seat, a picket is exactly wide enough to hide the strips of all the other frames.
pub proof fn pickets_hide_the_rest(fence: Fence) {
  claim fence.picket() * (fence.seat + fence.setback)
    == (fence.frames - 1) * fence.strip * fence.seat
}

// A short way farther on, a gap shows the same frame or the next one. A screen with too few
// pictures a second takes longer steps, and there a racing film can seem to run backward.
pub proof fn film_runs_forward(fence: Fence, eye: Eye, later: Eye, gap_number: Int) {
  require is_in_range(eye, gap_number) and is_in_range(later, gap_number)
  require later.distance == eye.distance and later.along >= eye.along
  require (later.along - eye.along) * fence.setback <= eye.distance * fence.strip

  spec before = fence.frame_through(gap_number, eye)
  spec after = fence.frame_through(gap_number, later)
  claim after == before or after == frame_after(before, fence.frames)

  // It's the next one as soon as another strip has come into line.
  spec point = gap_number * fence.pitch() + fence.gap / 2
  claim (after == before) == (fence.strip_behind(point, later) == fence.strip_behind(point, eye))

  quotients_are_close(
    fence.landing(point, later),
    fence.landing(point, eye),
    eye.distance * fence.strip,
  )
  (strip, next) = (fence.strip_behind(point, eye), fence.strip_behind(point, later))
  if next != strip { frames_are_in_order(strip, next, fence.frames) }
}

// Nor does a film stick. Over any ride, the strips that pass a gap are in proportion to the ground
// covered, give or take one. The claims about frames a second rest on this.
pub proof fn film_keeps_pace(fence: Fence, eye: Eye, later: Eye, point: Int) {
  require is_in_range(eye, 0) and is_in_range(later, 0) and 0 <= point <= 1000 * meter
  require later.distance == eye.distance

  spec passed = fence.strip_behind(point, eye) - fence.strip_behind(point, later)
  spec scale = eye.distance * fence.strip
  claim (passed - 1) * scale < (later.along - eye.along) * fence.setback < (passed + 1) * scale
}

// Rounding matters most to the shallowest fence, which has the narrowest gap and the fastest pace.
proof fn rounding_keeps_the_rate(gap: Int, parts: Int, pace: Pace, stride: Int, depth: Int) {
  require (parts == usual_parts and narrowest_usual_gap <= gap)
    or (parts == fine_parts and narrowest_fine_gap <= gap)
  require gap <= widest_gap and stride == pace * meter / 3600 / film_rate
  require depth == (gap * parts + (stride - gap) / 2) / (stride - gap)

  spec scale = 3600 * gap * (parts + depth)
  claim 81 * scale <= 10 * pace * meter * depth <= 98 * scale

  // No exact depth is under 5.4 parts, so one of 5 has been rounded down. One of 6 or more was at
  // least 5.5, so rounding up by half a part has added no more than an eleventh to it.
  spec error = depth * (stride - gap) - gap * parts
  if depth <= 5 { prove error <= 0 } else { prove 11 * error <= gap * parts }
}

proof fn quotient_shifts(amount: Int, times: Int, divisor: Int) {
  require divisor > 0
  claim (amount + times * divisor).floor_div(divisor) == amount.floor_div(divisor) + times
}

proof fn quotients_are_close(low: Int, high: Int, divisor: Int) {
  require divisor > 0 and low <= high <= low + divisor
  claim 0 <= high.floor_div(divisor) - low.floor_div(divisor) <= 1
}
