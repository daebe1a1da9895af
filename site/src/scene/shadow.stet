// The rider's shadow on the lane. Its wheels and pedals turn by distance, and not by time.
import browser
import ../picture { Picture, Point, curve, dot, line, swing, wave }
import ../units { in_meters }
import ./camera { Camera }

// The shadow is drawn in centimeters, from the ground under the pedals.
const wheel_radius = 34.0
const crank: Point = (0, -30)
const hip: Point = (-18, -96)
const travel_per_pedal_turn = 300.0

pub fn paint_shadow(pen: CanvasRenderingContext2D, camera: Camera) {
  scale = camera.focal_length() / 1000
  pen.save()
  pen.set_transform(
    scale * 1.15,
    0,
    -scale * 0.3,
    scale * 0.8,
    camera.width / 2,
    camera.height - 8 * scale,
  )
  pen.stroke_style = "#3a2347"
  pen.line_cap = :round
  pen.line_join = :round
  for mark in cyclist(in_meters(camera.eye.along) * 100) {
    pen.line_width = mark.stroke_width() else 1
    pen.stroke(Path2D(mark.path()))
  }

  pen.restore()
}

fn cyclist(travel: F64) -> Picture {
  rear = (-46.0, -wheel_radius)
  front = (62.0, -wheel_radius)
  turns = travel / travel_per_pedal_turn
  wheel(rear, travel) + wheel(front, travel) + leg(turns) + leg(turns + 0.5) + [
    line(:ink, 4, [(-14, -80), rear, crank, hip]),
    line(:ink, 4, [crank, (46, -84), front, (40, -106), (28, -108)]),
    line(:ink, 22, [(-17, -101), (-4, -134)]),
    line(:ink, 8, [(-2, -137), (12, -116), (30, -109)]),
    dot(:ink, 23, (4, -159)),
    curve(:ink, 7, [(-4, -164), (-20, -168), (-34, -156 + 4 * wave(2 * turns))]),
  ]
}

fn wheel(hub: Point, travel: F64) -> Picture {
  turn = -(travel / wheel_radius).to_degrees()
  spokes =
    List.filled_by(7, i => line(:ink, 1, [hub, swing(hub, turn + F64(i) * 360 / 7, wheel_radius)]))
  spokes + [line(:ink, 4, List.filled_by(25, i => swing(hub, F64(i) * 15, wheel_radius)))]
}

// The thigh and the shin are equally long, so the knee is the tip of an isosceles triangle.
fn leg(turns: F64) -> Picture {
  bone = 44.0
  foot = swing(crank, -360 * turns, 16)
  (across, down) = (foot.0 - hip.0, foot.1 - hip.1)
  angle = across.atan2(down) + (across.hypot(down) / 2 / bone).acos()
  knee = swing(hip, angle.to_degrees(), bone)
  [line(:ink, 13, [hip, knee]), line(:ink, 8, [knee, foot, (foot.0 + 10, foot.1)])]
}

test "her foot can reach the pedal all the way round" {
  shin = leg(F64(each(0..12)) / 12)[1].points
  expect (shin[0].0 - shin[1].0).hypot(shin[0].1 - shin[1].1).is_near(44, 0.001)
}
