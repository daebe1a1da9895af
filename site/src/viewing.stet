// Judges how well the rider can see a film.
import ./fence { Fence, film_rate }
import ./lane { Screen }
import ./strips { columns }
import ./units { Distance, Eye, Speed }

// A film looks right within this many frames a second of the film rate.
const rate_tolerance = 1.5

pub table Viewing | advice: Str {
  unfenced        | "Without the pickets you see every frame at once."
  standing        | "Frozen. Ride on to roll the film, or to steer."
  approaching     | "Only stripes so far. Here comes the fence."
  leaving         | "The next wall is just ahead."
  too_far         | "The picture is scrambled. Drift closer."
  too_near        | "The picture is scrambled. Drift farther out."
  too_slow        | "It's in focus, but dragging. Pedal faster."
  too_fast        | "It's in focus, but racing. Slow down."
  playing         | "That's it. Enjoy the show!"
}

// The eye is measured from the start of the wall.
pub fn judge(screen: Screen, eye: Eye, speed: Speed) -> Viewing {
  if speed == 0 { return :standing }
  if eye.along > screen.length() { return :leaving }
  if not screen.is_fenced_at(eye) { return :approaching }
  if not is_in_focus(screen.fence, eye.distance) {
    return if eye.distance > screen.fence.seat { :too_far } else { :too_near }
  }

  excess = screen.fence.frame_rate(speed, eye.distance) - F64(film_rate)
  if excess < -rate_tolerance {
    :too_slow
  } else if excess > rate_tolerance {
    :too_fast
  } else {
    :playing
  }
}

// A picture is in focus if its gaps slip by no more than one strip, from one side to the other.
fn is_in_focus(fence: Fence, distance: Distance) -> Bool {
  claim if distance == fence.seat { result }

  slip = fence.frames * (fence.gap * (distance + fence.setback) - fence.strip * distance)
  columns * slip.abs() <= fence.strip * distance
}
