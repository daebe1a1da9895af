// The state of the ride.
import ./bicycle { Bicycle, Tick, longest_tick }
import ./easel
import ./lane { from_wall, plot_at, wall_start }
import ./program { Show, film_screen, screen_on, show_on, wall_of }
import ./units { Eye, km_per_hour, meter }
import ./viewing { Viewing, judge }

const walking_pace = 5 * km_per_hour

// This much wall is enough to cross the whole lane, and then watch for a while.
const room_to_watch = 25 * meter

// The ride opens with the first film already playing, to show what there is to look for.
fn opening() -> Bicycle {
  first = film_screen(:horse)
  moving = Bicycle(Eye { along: wall_start(0) + 9 * meter, distance: first.fence.seat }, first.pace)
  if not Window.matches_media("(prefers-reduced-motion: reduce)") { return moving }
  Bicycle { ..moving, speed: 0, is_braking: true }
}

pub var bicycle = opening()
pub var has_fences = true

pub live is_stopped = @bicycle.target_speed() == 0

live plot = plot_at(@bicycle.eye.along)

// The walls are laid out from the one that she's at. So when a loop is added or removed, neither
// she nor her wall moves, on any lap.
pub var show = Show.film(:horse)
pub live wall = wall_of(@show, easel.shelf)
pub live screen = screen_on(@wall, easel.shelf)
pub live eye_at_wall = from_wall(@bicycle.eye, @plot)

pub live viewing: Viewing = if @has_fences {
  judge(@screen, @eye_at_wall, @bicycle.speed)
} else {
  :unfenced
}

task roll {
  var last_frame = await Window.next_frame()
  loop {
    tick = await next_tick(edit last_frame)
    from = @plot
    @bicycle.roll(tick)
    if @plot != from { @show = show_on(@wall + @plot - from, easel.shelf) }
  }
}

task leave_removed_wall {
  run while show_on(@wall, easel.shelf) != @show

  go_to(show_on(@wall, easel.shelf))
}

// A hidden tab gets no frames, and the rider shouldn't leap ahead when it's shown again.
fn next_tick(edit last_frame: F64) -> Tick {
  now = await Window.next_frame()
  tick = (now.round() - last_frame.round()).to_int_clamped(0, longest_tick)
  last_frame = now
  tick
}

// Unlike `sleep`, this counts the ride's own time, which stands still in a hidden tab.
pub fn let_pass(time: Duration) {
  var last_frame = await Window.next_frame(), left = time.ms()
  while left > 0 { left -= await next_tick(edit last_frame) }
}

pub fn pedal(speed: Int) { @bicycle.pedal(speed) }

pub fn steer(distance: Int) { @bicycle.steer(distance) }

pub fn brake() { @bicycle.is_braking = true }

pub fn stop_or_go() {
  if not @is_stopped {
    brake()
  } else {
    pedal(if @bicycle.wanted_speed == 0 { walking_pace } else { @bicycle.wanted_speed })
  }
}

pub fn toggle_fences() { @has_fences = not @has_fences }

// Heads for the seat and the pace of the film that she's passing.
pub fn take_seat() {
  if @eye_at_wall.along > @screen.length() - room_to_watch { go_to(@show) }
  @has_fences = true
  steer(@screen.fence.seat)
  pedal(@screen.pace)
}

// Puts the rider where this show's fence begins.
pub fn go_to(wanted: Show) {
  @show = wanted
  @bicycle.eye.along = wall_start(@wall) + @screen.fence.picture_width()
}
