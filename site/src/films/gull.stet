// A gull that flies toward the rider, across a setting sun.
import ../picture { Mark, Picture, Point, blob, dot, placed, polygon, swing, wave }
import ./sea { sea }

pub fn frame(phase: F64) -> Picture {
  right = wing(phase)
  left = Mark { ..right, points: right.points.map(((x, y)) => (-x, y)) }
  gull = [
    left,
    right,
    polygon(:ink, [(-6, 8), (-26, 30), (-2, 35), (8, 10)]),
    blob(:ink, [(-16, -14), (18, -16), (16, 20), (-18, 22)]),
    dot(:ink, 21, (7, -17)),
    polygon(:red, [(14, -22), (34, -14), (14, -11)]),
  ]
  [dot(:orange, 64, (215, 168)), sea(phase, 172)] + placed(gull, (140, 88 + 12 * wave(phase)))
}

// The tip lags behind the shoulder, which is what makes a wing look supple.
fn wing(phase: F64) -> Mark {
  wrist = swing((6, -4), 100 + 42 * wave(phase), 54)
  tip = swing(wrist, 84 + 54 * wave(phase - 0.13), 70)
  edge: List<Point> = [(0, -10), (0, -10), (wrist.0 + 2, wrist.1 - 17), tip, tip]
  blob(:ink, edge + [(wrist.0, wrist.1 + 17), (0, 16), (0, 16)])
}
