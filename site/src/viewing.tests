import ./units { meter }

fn judged(along: Int, decimeters: Int, speed: Int) -> Viewing {
  judge(
    Screen(6, 8 * meter, 12_000),
    Eye { along: along * meter, distance: decimeters * 100_000 },
    speed,
  )
}

expect [3, 30, 72].map(along => judged(along, 80, 12_000))
  == [Viewing.approaching, :playing, :leaving]

expect [75, 77, 84, 86].map(out => judged(30, out, 12_000))
  == [Viewing.too_near, :playing, :playing, :too_far]

expect [0, 9000, 15_000].map(speed => judged(30, 80, speed))
  == [Viewing.standing, :too_slow, :too_fast]

fn any_screen(frames: u8, seat: u8, pace: u8) -> Screen {
  Screen(3 + Int(frames) % 12, any_distance(seat), 4000 + Int(pace) % 21 * 500)
}

fn any_distance(step: u8) -> Distance { 5 * meter + Int(step) % 51 * 100_000 }

test "following the advice a step at a time finds any film" (
  frames: u8,
  seat: u8,
  pace: u8,
  start: u8,
) {
  screen = any_screen(frames, seat, pace)
  var eye = Eye { along: 30 * meter, distance: any_distance(start) }, speed = Int(start) % 41 * 500
  for _ in 0..100 {
    match judge(screen, eye, speed) {
      :too_far => eye.distance -= 100_000
      :too_near => eye.distance += 100_000
      :standing | :too_slow => speed += 500
      :too_fast => speed -= 500
      else => break
    }
  }

  expect judge(screen, eye, speed) == :playing
}

test "a picture that's in focus has at most two frames across it" (
  frames: u8,
  seat: u8,
  pace: u8,
  along: u16,
) {
  screen = any_screen(frames, seat, pace)
  for distance in 5 * meter..=10 * meter by 100_000 {
    if not is_in_focus(screen.fence, distance) { continue }
    expect Set.of(screen.frames_in_view(Eye { along: Int(along) * 1000, distance })).size <= 2
  }
}
