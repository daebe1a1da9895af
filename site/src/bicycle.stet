// How the bicycle moves. It's the only thing on the lane that time acts on.
import ./units { Distance, Eye, Speed, farthest, meter, nearest, top_speed }

// These are changes of speed in each millisecond.
const acceleration = 9
const braking = 40

// She drifts a meter across the lane for every this many that she rides along it.
const drift_ratio = 2

// These are in milliseconds.
const hour = 3_600_000
pub const longest_tick = 100

// A tick is the time between two pictures on the screen, in milliseconds.
pub type Tick = Int where 0 <= it <= longest_tick

pub data Bicycle {
  eye: Eye,
  speed: Speed,
  wanted_speed: Speed,
  wanted_distance: Distance,
  is_braking: Bool = false,
}

pub fn Bicycle.new(eye: Eye, speed: Speed) -> Bicycle {
  Bicycle { eye, speed, wanted_speed: speed, wanted_distance: eye.distance }
}

// The speed that the bicycle is heading for. The brake keeps the wanted speed for riding on.
pub fn Bicycle.target_speed(self) -> Speed {
  if @is_braking { 0 } else { @wanted_speed }
}

// There are two ways to stop: the brake, and a speed of 0.
spec fn Bicycle.is_told_to_stop(self) -> Bool { @is_braking or @wanted_speed == 0 }

// It has reached the goal, or has come nearer without passing it.
spec fn closes_in(before: Int, after: Int, goal: Int) -> Bool {
  after == goal or before < after < goal or goal < after < before
}

pub fn Bicycle.roll(edit self, tick: Tick) {
  // A bicycle that's standing stays exactly where it is, however it's steered.
  claim if @speed == 0 { @eye == old @eye }
  claim @eye.along >= old @eye.along

  // Nothing but pedaling starts it again, since time leaves the controls alone.
  claim if old @speed == 0 and old @is_told_to_stop() { identical(self, old self) }
  claim identical(self, Bicycle { ..old self, eye: @eye, speed: @speed })

  // The brake always slows her, until she stands. So does a speed of 0, by 8 km/h a second or more.
  claim if @is_braking and tick > 0 { @speed == 0 or @speed < old @speed }
  claim if @is_told_to_stop() { @speed == 0 or @speed <= old @speed - 8 * tick }

  // She covers the ground that her speed says, to the micrometer.
  claim 0 <= @speed * meter * tick - (@eye.along - old @eye.along) * hour < hour

  // Her speed and her distance close in on what she asked for. Drifting takes some ground.
  claim if not @is_braking and tick > 0 { closes_in(old @speed, @speed, @wanted_speed) }
  claim if @eye.along - old @eye.along >= 10 {
    closes_in(old @eye.distance, @eye.distance, @wanted_distance)
  }

  // She never jumps: not across the lane, and not to another speed.
  claim (@eye.distance - old @eye.distance).abs() <= @eye.along - old @eye.along
  claim if tick == 0 { identical(self, old self) }

  effort = if @is_braking { braking } else { acceleration }
  @speed = step_toward(@speed, @target_speed(), effort * tick)
  travel = @speed * tick * 1000 / 3600
  @eye.along += travel
  @eye.distance = step_toward(@eye.distance, @wanted_distance, travel / drift_ratio)
}

fn step_toward(from: Int, to: Int, step: Int) -> Int {
  if from < to { min(from + step, to) } else { max(from - step, to) }
}

// Pedaling lets go of the brake, unless it's for a speed of 0.
pub fn Bicycle.pedal(edit self, speed: Int) {
  claim @is_told_to_stop() == (speed <= 0)
  claim if 0 < speed <= top_speed { @wanted_speed == speed }
  claim identical(self, Bicycle {
    ..old self,
    wanted_speed: @wanted_speed,
    is_braking: @is_braking,
  })

  claim @is_braking == (old @is_braking and speed <= 0)

  // What doesn't get her going can't cost her the speed that the brake is keeping.
  claim if old @is_braking and @is_told_to_stop() { identical(self, old self) }

  if @is_braking and speed <= 0 { return }
  @wanted_speed = speed.clamp(0, top_speed)
  @is_braking = false
}

pub fn Bicycle.steer(edit self, distance: Int) {
  claim if nearest <= distance <= farthest { @wanted_distance == distance }
  claim identical(self, Bicycle { ..old self, wanted_distance: @wanted_distance })

  @wanted_distance = distance.clamp(nearest, farthest)
}
