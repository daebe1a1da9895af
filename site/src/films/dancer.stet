// A dancer who turns once on her toes. Her limbs are posed in three dimensions, and then flattened.
import ../picture { Picture, Point, blob, curve, dot, line, polygon, swing, wave }

pub fn frame(phase: F64) -> Picture { stage(phase) + limbs(phase) + body(phase) }

// Where a point of her body appears, given how far it is in front of her and to her side.
fn turned(phase: F64, forward: F64, side: F64, y: F64) -> Point {
  (sin, cos) = (wave(phase), wave(phase + 0.25))
  (140 + forward * cos + side * sin, y + 0.16 * (forward * sin - side * cos))
}

fn stage(phase: F64) -> Picture {
  center: Point = (140, 100)
  rays = List.filled_by(8, i => {
    angle = (F64(i) + phase) * 45
    polygon(:white, [center, swing(center, angle, 200), swing(center, angle + 18, 200)])
  })

  rays + [polygon(:plum, [(0, 188), (280, 188), (280, 200), (0, 200)])]
}

fn limbs(phase: F64) -> Picture {
  hip = turned(phase, 0, 0, 104)
  shoulder = turned(phase, 14, 0, 62)
  knee = turned(phase, -48, 0, 104)
  [
    line(:ink, 16, [hip, (140, 140)]),
    line(:ink, 10, [(140, 140), (140, 184)]),
    line(:ink, 15, [hip, knee]),
    line(:ink, 10, [knee, turned(phase, -94, 0, 84)]),
    curve(:ink, 8, [shoulder, turned(phase, 50, 6, 56), turned(phase, 80, 6, 30)]),
    curve(:ink, 8, [shoulder, turned(phase, -14, -36, 42), turned(phase, 4, -12, 10)]),
  ]
}

fn body(phase: F64) -> Picture {
  tilt = 9 * wave(phase + 0.25)
  [
    blob(:red, [(76, 108 - tilt), (140, 82), (204, 108 + tilt), (140, 120)]),
    line(:ink, 8, [turned(phase, 14, 0, 62), turned(phase, 19, 0, 42)]),
    line(:red, 22, [(140, 96), turned(phase, 12, 0, 68)]),
    dot(:ink, 23, turned(phase, 20, 0, 39)),
    dot(:ink, 12, turned(phase, 9, 0, 28)),
  ]
}
