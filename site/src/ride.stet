// The state of the ride.
import ./bicycle { Bicycle, longest_tick }
import ./lane { wall_start }
import ./program { screen_of }
import ./units { Eye, km_per_hour, meter }

const walking_pace = 5 * km_per_hour

// The ride opens with the first film already playing, to show what there is to look for.
fn opening() -> Bicycle {
  screen = screen_of(:horse)
  moving =
    Bicycle(Eye { along: wall_start(0) + 9 * meter, distance: screen.fence.seat }, screen.pace)
  if not Window.matches_media("(prefers-reduced-motion: reduce)") { return moving }
  Bicycle { ..moving, speed: 0, is_braking: true }
}

pub var bicycle = opening()
pub var has_fences = true

pub live is_stopped = @bicycle.target_speed() == 0

task roll {
  var last_frame = (await Window.next_frame()).round()
  loop {
    now = (await Window.next_frame()).round()

    // A hidden tab gets no frames, and the rider shouldn't leap ahead when it's shown again.
    @bicycle.roll((now - last_frame).to_int_clamped(0, longest_tick))
    last_frame = now
  }
}

pub fn pedal(speed: Int) { @bicycle.pedal(speed) }

pub fn steer(distance: Int) { @bicycle.steer(distance) }

pub fn stop_or_go() {
  if not @is_stopped {
    @bicycle.is_braking = true
  } else {
    pedal(if @bicycle.wanted_speed == 0 { walking_pace } else { @bicycle.wanted_speed })
  }
}

pub fn toggle_fences() { @has_fences = not @has_fences }
