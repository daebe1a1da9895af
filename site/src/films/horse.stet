// A horse and jockey, after Muybridge.
import ../picture { Picture, Point, blob, curve, dot, line, placed, polygon, swing, wave }

// The angles of the upper and the lower leg in each frame of a stride.
const forelegs: List<(F64, F64)> = [(66, 74), (28, 28), (-18, -18), (-42, -78), (8, -92), (76, -8)]

const hind_legs: List<(F64, F64)> = [
  (-58, -62), (-66, -88), (-34, 4), (22, 78), (14, 36), (-30, -14),
]

pub fn frame(phase: F64) -> Picture {
  step = (phase * F64(forelegs.size)).round().to_int_clamped(0, forelegs.size - 1)
  far_step = (step - 1).floor_mod(forelegs.size)
  figure = legs(far_step) + legs(step) + body(phase) + head(phase) + jockey(phase)
  track(phase) + placed(figure, (132, 106 + 7 * wave(phase + 0.1)), degrees: 6 * wave(phase - 0.05))
}

fn track(phase: F64) -> Picture {
  turf = polygon(:green, [(0, 184), (280, 184), (280, 200), (0, 200)])
  List.filled_by(6, i => dot(:green, 22, ((F64(i) - phase) * 70, 188))) + [turf]
}

fn legs(step: Int) -> Picture {
  leg((30, 14), forelegs[step], 13) + leg((-36, 13), hind_legs[step], 17)
}

fn leg(top: Point, angles: (F64, F64), thickness: F64) -> Picture {
  knee = swing(top, angles.0, 32)
  ankle = swing(knee, angles.1, 26)
  [
    line(:ink, thickness, [top, swing(top, angles.0, 14)]),
    line(:ink, 10, [top, knee]),
    line(:ink, 7, [knee, ankle]),
    line(:ink, 9, [ankle, swing(ankle, angles.1 + 15, 6)]),
  ]
}

fn body(phase: F64) -> Picture {
  (root, tip) = (7 * wave(phase), 13 * wave(phase - 0.25))
  [
    blob(:ink, [
      (-58, -22), (-20, -22), (0, -16), (36, -26), (54, 4), (32, 28), (-14, 18), (-54, 24),
    ]),
    blob(:ink, [(-44, -16), (-70, -30 + root), (-112, -14 + tip), (-76, -6 + root)]),
  ]
}

fn head(phase: F64) -> Picture {
  marks = [
    polygon(:ink, [(-14, -12), (10, -32), (34, -42), (42, -26), (26, -12), (14, 14)]),
    blob(:ink, [(28, -44), (44, -46), (60, -28), (72, -16), (60, -8), (46, -20), (32, -20)]),
    polygon(:ink, [(30, -40), (32, -55), (41, -42)]),
    curve(:ink, 6, [(30, -41), (10, -39), (-8, -24 + 4 * wave(phase))]),
  ]
  placed(marks, (34, -6), degrees: 4 + 11 * wave(phase))
}

fn jockey(phase: F64) -> Picture {
  lift = -4 * wave(phase + 0.1)
  [
    line(:white, 9, [(-8, -32 + lift), (12, -20), (2, -2)]),
    line(:red, 16, [(-7, -37 + lift), (15, -50 + lift)]),
    line(:red, 7, [(15, -50 + lift), (24, -35), (40, -34)]),
    dot(:ink, 15, (27, -61 + lift)),
    line(:red, 6, [(23, -67 + lift), (38, -64 + lift)]),
  ]
}
