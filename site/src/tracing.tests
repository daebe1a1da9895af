// A slow, plain model of what color a picture has at a point, to compare the canvas with.
import codec
import test_tabs { TestColor }
import ./picture { Mark, Paint, Point }

// A canvas blurs an edge, so the model says nothing about a point that's this near one.
const margin = 2.0

pub fn traced_color(marks: [Mark], point: Point, ground: TestColor) -> TestColor? {
  for mark in reverse marks {
    depth = depth_in(mark, point)
    if depth > margin { return color_of(mark.paint) }
    if depth > -margin { return none }
  }

  ground
}

fn color_of(paint: Paint) -> TestColor {
  bytes = codec.from_hex(paint.color[1..]) else panic("a paint's color isn't in hex")
  TestColor { r: bytes[0], g: bytes[1], b: bytes[2] }
}

// How far inside the mark a point is. It's negative for one that's outside.
pub fn depth_in(mark: Mark, point: Point) -> F64 {
  points = mark.points
  (first, last) = (points[0], points[points.size - 1])
  match mark.form {
    :line(width) => width / 2 - distance_to(points, point)
    :curve(width) => width / 2 - distance_to([first] + rounded(points) + [last], point)
    :polygon => depth_in_outline(points + [first], point)
    :blob => depth_in_outline(rounded([last] + points + [first]), point)
  }
}

fn depth_in_outline(outline: [Point], point: Point) -> F64 {
  var is_inside = false
  for i in 1..outline.size {
    (a, b) = (outline[i - 1], outline[i])
    if (a.1 > point.1) != (b.1 > point.1)
        and between(a, b, (point.1 - a.1) / (b.1 - a.1)).0 > point.0 {
      is_inside = not is_inside
    }
  }

  if is_inside { distance_to(outline, point) } else { -distance_to(outline, point) }
}

// Rounds each of a path's corners, from the middle of one side to the middle of the next.
fn rounded(path: [Point]) -> List<Point> {
  var bends = List<Point>()
  for i in 1..path.size - 1 {
    (from, to) = (between(path[i - 1], path[i], 0.5), between(path[i], path[i + 1], 0.5))
    for step in 0..=8 {
      share = F64(step) / 8
      bends.push(between(between(from, path[i], share), between(path[i], to, share), share))
    }
  }

  bends
}

fn distance_to(path: [Point], point: Point) -> F64 {
  var least = (path[0].0 - point.0).hypot(path[0].1 - point.1)
  for i in 1..path.size {
    (a, b) = (path[i - 1], path[i])
    if a == b { continue }
    (across, down) = (b.0 - a.0, b.1 - a.1)
    share = ((point.0 - a.0) * across + (point.1 - a.1) * down) / (across * across + down * down)
    foot = between(a, b, share.clamp(0, 1))
    least = min(least, (foot.0 - point.0).hypot(foot.1 - point.1))
  }

  least
}

fn between(a: Point, b: Point, share: F64) -> Point {
  (a.0 + (b.0 - a.0) * share, a.1 + (b.1 - a.1) * share)
}
