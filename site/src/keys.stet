// The keys for riding. The same list is shown in the help.
import widgets/shortcuts { Command }
import ./ride
import ./units { distance_step, speed_step }

pub type Move = faster | slower | closer | farther | stop_or_go | toggle_fences

pub fn commands() -> List<Command<Move>> {
  [
    Command { id: :faster, label: "Pedal faster", keys: "right" },
    Command { id: :slower, label: "Slow down", keys: "left" },
    Command { id: :closer, label: "Drift toward the fence", keys: "up" },
    Command { id: :farther, label: "Drift away from it", keys: "down" },
    Command { id: :stop_or_go, label: "Stop, or ride on", keys: "s" },
    Command { id: :toggle_fences, label: "Hide or show the fences", keys: "f" },
  ]
}

pub fn make_move(move: Move, is_repeat: Bool) {
  // A switch would flicker for as long as its key was held.
  if is_repeat and move is :stop_or_go | :toggle_fences { return }
  (speed, distance) = (ride.bicycle.target_speed(), ride.bicycle.wanted_distance)
  match move {
    :faster => ride.pedal(speed + speed_step)
    :slower => ride.pedal(speed - speed_step)
    :closer => ride.steer(distance - distance_step)
    :farther => ride.steer(distance + distance_step)
    :stop_or_go => ride.stop_or_go()
    :toggle_fences => ride.toggle_fences()
  }
}
