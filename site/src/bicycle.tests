import ./units { meter }

fn cruising() -> Bicycle { Bicycle(Eye { along: 0, distance: 8 * meter }, 18_000) }

fn ride(edit bicycle: Bicycle, seconds: Int) {
  for _ in 0..seconds * 50 { bicycle.roll(20) }
}

test "18 km/h covers five meters in a second" {
  var bicycle = cruising()
  ride(edit bicycle, 1)
  expect bicycle.eye == Eye { along: 5 * meter, distance: 8 * meter }
}

test "she drifts gradually, and no farther than the lane's edge" {
  var bicycle = cruising()
  bicycle.steer(0)
  ride(edit bicycle, 1)
  expect bicycle.eye.distance == 5_500_000
  ride(edit bicycle, 1)
  expect bicycle.eye.distance == 5 * meter
}

test "braking in the middle of a drift stops the drift too" {
  var bicycle = cruising()
  bicycle.steer(nearest)
  bicycle.is_braking = true
  ride(edit bicycle, 1)
  stopped = bicycle.eye
  ride(edit bicycle, 5)
  expect bicycle.eye == stopped and stopped.distance > nearest
}

test "pedaling lets go of the brake, and has a top speed" {
  var bicycle = Bicycle { ..cruising(), is_braking: true }
  bicycle.pedal(99_000)
  ride(edit bicycle, 1)
  expect bicycle.speed == 20_000
}

test "a speed of 0 stops her for good, with the brake off" {
  var bicycle = cruising()
  bicycle.pedal(0)
  ride(edit bicycle, 2)
  stopped = bicycle.eye
  bicycle.steer(nearest)
  ride(edit bicycle, 60)
  expect bicycle.speed == 0 and bicycle.eye == stopped and not bicycle.is_braking
}
