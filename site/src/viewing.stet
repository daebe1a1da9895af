// Judges how well the rider can see a film.
import ./fence { Fence, film_rate }
import ./lane { Screen }
import ./strips { columns }
import ./units { Distance, Eye, Speed, distance_step, meter, speed_step }

// A film looks right within this many frames an hour of the film rate, which is 1.5 a second.
const rate_tolerance = 5400

pub table Viewing | advice: Str {
  unfenced        | "Without the pickets you see every frame at once."
  standing        | "Frozen. Ride on to roll the film, or to steer."
  approaching     | "Only stripes so far. Here comes the fence."
  leaving         | "The next wall is just ahead."
  too_far         | "The picture is scrambled. Drift closer."
  too_near        | "The picture is scrambled. Drift farther out."
  too_slow        | "It's in focus, but dragging. Pedal faster."
  too_fast        | "It's in focus, but racing. Slow down."
  playing         | "That's it. Enjoy the show!"
}

// These allow the film's own setting, or the slider's step that's nearest to it.
spec fn is_near_seat(screen: Screen, distance: Int) -> Bool {
  2 * (distance - screen.fence.seat).abs() <= distance_step
}

spec fn is_near_pace(screen: Screen, speed: Int) -> Bool {
  speed == screen.pace
    or (speed % speed_step == 0 and 2 * (speed - screen.pace).abs() <= speed_step)
}

// The eye is measured from the start of the wall.
pub fn judge(screen: Screen, eye: Eye, speed: Speed) -> Viewing {
  spec is_passing = speed > 0 and screen.is_fenced_at(eye)
  spec off_seat = eye.distance - screen.fence.seat
  spec off_pace = speed - screen.pace

  // Every film can be found, both by Show me and by the sliders.
  claim if is_passing and is_near_seat(screen, eye.distance) and is_near_pace(screen, speed) {
    result == :playing
  }

  // No film counts as watched by a rider who's standing, or who isn't beside its fence.
  claim if result == :playing { is_passing }

  // Nor does one that's scrambled. Across a picture, its gaps slip by no more than a strip.
  claim if result == :playing {
    columns * screen.fence.frames * screen.fence.setback * off_seat.abs()
      <= eye.distance * (screen.fence.seat + screen.fence.setback)
  }

  // Nor one that drags or races. Between 7.5 and 10.6 frames go by in a second.
  spec tenths = 10 * speed * meter * screen.fence.setback
  spec scale = 3600 * eye.distance * screen.fence.strip
  claim if result == :playing { 75 * scale <= tenths <= 106 * scale }

  // Beside a film that isn't playing, she's always told what to change.
  claim is_passing == (result is :playing | :too_far | :too_near | :too_fast | :too_slow)

  // The advice never sends her away from the seat, nor away from the pace once she's seated.
  claim if result == :too_far { off_seat > 0 }
  claim if result == :too_near { off_seat < 0 }
  claim if result == :too_fast and off_seat == 0 { off_pace > 0 }
  claim if result == :too_slow and off_seat == 0 { off_pace < 0 }

  proof near_seat_is_in_focus(screen, eye.distance)
  proof near_pace_keeps_the_rate(screen, eye.distance, speed)
  if speed == 0 { return :standing }
  if eye.along > screen.length() { return :leaving }
  if not screen.is_fenced_at(eye) { return :approaching }
  if not is_in_focus(screen.fence, eye.distance) {
    return if eye.distance > screen.fence.seat { :too_far } else { :too_near }
  }

  excess = screen.fence.frames_an_hour(speed, eye.distance) - film_rate * 3600
  if excess < -rate_tolerance {
    :too_slow
  } else if excess > rate_tolerance {
    :too_fast
  } else {
    :playing
  }
}

// A picture is in focus if its gaps slip by no more than one strip, from one side to the other.
fn is_in_focus(fence: Fence, distance: Distance) -> Bool {
  claim if distance == fence.seat { result }

  slip = fence.frames * (fence.gap * (distance + fence.setback) - fence.strip * distance)
  columns * slip.abs() <= fence.strip * distance
}

proof fn near_seat_is_in_focus(screen: Screen, distance: Distance) {
  claim if is_near_seat(screen, distance) { is_in_focus(screen.fence, distance) }

  fence = screen.fence
  spread = fence.frames * (fence.strip - fence.gap)
  prove spread * fence.seat == fence.pitch() * fence.setback
  prove 1000 * spread <= 15 * fence.setback
  prove 100_000 * fence.setback <= fence.strip * fence.seat
  prove fence.frames * (fence.gap * (distance + fence.setback) - fence.strip * distance)
    == spread * (fence.seat - distance)
  prove fence.strip * fence.seat <= 2 * fence.strip * distance
  if is_near_seat(screen, distance) {
    prove (spread * (fence.seat - distance)).abs() <= spread * 50_000
  }
}

proof fn near_pace_keeps_the_rate(screen: Screen, distance: Distance, speed: Speed) {
  claim if is_near_seat(screen, distance) and is_near_pace(screen, speed) {
    (screen.fence.frames_an_hour(speed, distance) - film_rate * 3600).abs() <= rate_tolerance
  }

  if is_near_seat(screen, distance) and is_near_pace(screen, speed) {
    fence = screen.fence
    prove 16 * screen.pace * fence.setback
      <= 17 * speed * fence.setback
      <= 18 * screen.pace * fence.setback
    prove 99 * fence.seat * fence.strip
      <= 100 * distance * fence.strip
      <= 101 * fence.seat * fence.strip
  }
}
