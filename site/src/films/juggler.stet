// A juggler who showers five balls. In each loop, every ball takes the place of the one ahead.
import ../picture { Picture, Point, dot, line, polygon, wave }

const ball_count = 5

// A ball spends this much of its round in the high arc, and the rest passing between the hands.
const time_aloft = 0.8

pub fn frame(phase: F64) -> Picture {
  balls = List.filled_by(ball_count, i => dot(:red, 24, ball((F64(i) + phase) / F64(ball_count))))
  body(4 * wave(phase)) + arm(-1, phase) + arm(1, phase + 0.5) + balls
}

fn ball(round: F64) -> Point {
  if round >= time_aloft {
    return (225 - 170 * (round - time_aloft) / (1 - time_aloft), 138)
  }

  flight = round / time_aloft
  (55 + 170 * flight, 138 - 488 * flight * (1 - flight))
}

fn body(bob: F64) -> Picture {
  [
    line(:plum, 50, [(140, 146 + bob), (140, 210)]),
    dot(:ink, 36, (140, 102 + bob)),
    line(:ink, 7, [(113, 88 + bob), (167, 88 + bob)]),
    polygon(:ink, [(122, 56 + bob), (158, 56 + bob), (156, 88 + bob), (124, 88 + bob)]),
    polygon(:white, [(124, 120 + bob), (156, 136 + bob), (156, 120 + bob), (124, 136 + bob)]),
  ]
}

fn arm(side: F64, phase: F64) -> Picture {
  hand = (140 + side * (78 + 8 * wave(phase + 0.25)), 154 - 17 * wave(phase))
  [line(:plum, 14, [(140 + side * 20, 138), (140 + side * 44, 172), hand]), dot(:ink, 18, hand)]
}
