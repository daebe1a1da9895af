// Riding by a drag on the view: sideways for speed, and up or down for distance.
import ./ride
import ./units { distance_step, speed_step }

// Where the pointer is, and what the controls are set to. The pointer is measured in the window,
// since the view may scroll under it.
data Stance { x: F64, y: F64, speed: Int, distance: Int }

// A drag on the view, which is measured from `start`.
data Grip { pointer: Int, start: Stance, latest: Stance }

const pixels_per_speed_step = 12.0
const pixels_per_distance_step = 5.0

var grip: Grip? = none

fn stance_at(x: F64, y: F64) -> Stance {
  Stance { x, y, speed: ride.bicycle.target_speed(), distance: ride.bicycle.wanted_distance }
}

pub fn take_hold(event: PointerEvent) {
  if event.button != 0 or @grip is not none { return }
  start = stance_at(event.client_x, event.client_y)
  @grip = Grip { pointer: event.id, start, latest: start }
}

pub fn follow(event: PointerEvent) {
  held = @grip else return
  if held.pointer != event.id { return }

  // If she has used another control since, such as the brake, the drag starts again from there.
  now = stance_at(held.latest.x, held.latest.y)
  start = if now == held.latest { held.start } else { now }
  across = ((event.client_x - start.x) / pixels_per_speed_step).round().to_int_clamped()
  down = ((event.client_y - start.y) / pixels_per_distance_step).round().to_int_clamped()
  ride.pedal(start.speed + across * speed_step)
  ride.steer(start.distance + down * distance_step)
  @grip = Grip { pointer: event.id, start, latest: stance_at(event.client_x, event.client_y) }
}

pub fn let_go(event: PointerEvent) {
  if @grip?.pointer == event.id { @grip = none }
}
