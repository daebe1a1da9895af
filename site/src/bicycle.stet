// How the bicycle moves. It's the only thing on the lane that time acts on.
import ./units { Distance, Eye, Speed, farthest, nearest, top_speed }

// These are changes of speed in each millisecond.
const acceleration = 9
const braking = 40

// She drifts a meter across the lane for every this many that she rides along it.
const drift_ratio = 2

pub const longest_tick = 100

// A tick is the time between two pictures on the screen, in milliseconds.
pub type Tick = Int where 0 <= it <= longest_tick

pub data Bicycle {
  eye: Eye,
  speed: Speed,
  wanted_speed: Speed,
  wanted_distance: Distance,
  is_braking: Bool = false,
}

pub fn Bicycle.new(eye: Eye, speed: Speed) -> Bicycle {
  Bicycle { eye, speed, wanted_speed: speed, wanted_distance: eye.distance }
}

// The speed that the bicycle is heading for. The brake keeps the wanted speed for riding on.
pub fn Bicycle.target_speed(self) -> Speed {
  if @is_braking { 0 } else { @wanted_speed }
}

pub fn Bicycle.roll(edit self, tick: Tick) {
  // A bicycle that's standing stays exactly where it is, however it's steered.
  claim if @speed == 0 { @eye == old @eye }
  claim @eye.along >= old @eye.along

  // The brake always slows her, until she stands.
  claim if @is_braking and tick > 0 { @speed == 0 or @speed < old @speed }

  effort = if @is_braking { braking } else { acceleration }
  @speed = step_toward(@speed, @target_speed(), effort * tick)
  travel = @speed * tick * 1000 / 3600
  @eye.along += travel
  @eye.distance = step_toward(@eye.distance, @wanted_distance, travel / drift_ratio)
}

fn step_toward(from: Int, to: Int, step: Int) -> Int {
  if from < to { min(from + step, to) } else { max(from - step, to) }
}

// Pedaling lets go of the brake.
pub fn Bicycle.pedal(edit self, speed: Int) {
  @wanted_speed = speed.clamp(0, top_speed)
  @is_braking = false
}

pub fn Bicycle.steer(edit self, distance: Int) {
  @wanted_distance = distance.clamp(nearest, farthest)
}
