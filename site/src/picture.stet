// A picture is a list of marks, painted in order. The films and the rider's own drawings are all
// made of these, and so the same code paints them on a wall or on the page.
import colors { Color }
import json { Json }
import math { tau }

pub const picture_width = 280.0
pub const picture_height = 200.0

pub table Paint | label: Str | color: Literal {
  ink           | "Black"    | "#17101f"
  red           | "Red"      | "#c4162c"
  orange        | "Orange"   | "#f0741c"
  green         | "Green"    | "#1f8a4c"
  blue          | "Blue"     | "#1a62c9"
  plum          | "Plum"     | "#6b2380"
  white         | "White"    | "#ffffff"
}

Paint is Json

pub type Point = (F64, F64)

// A blob and a curve round off their corners. A polygon and a line go through every point.
pub type Form = blob | polygon | curve(width: F64) | line(width: F64)
pub data Mark { form: Form, paint: Paint, points: List<Point> }
pub type Picture = List<Mark>

pub fn blob(paint: Paint, points: [Point]) -> Mark { Mark { form: :blob, paint, points } }

pub fn polygon(paint: Paint, points: [Point]) -> Mark { Mark { form: :polygon, paint, points } }

pub fn curve(paint: Paint, width: F64, points: [Point]) -> Mark {
  Mark { form: :curve(width), paint, points }
}

pub fn line(paint: Paint, width: F64, points: [Point]) -> Mark {
  Mark { form: :line(width), paint, points }
}

pub fn dot(paint: Paint, width: F64, center: Point) -> Mark { line(paint, width, [center]) }

// The end of a limb that hangs from `joint`. At 0 degrees it points down, and at 90 to the right.
pub fn swing(joint: Point, degrees: F64, length: F64) -> Point {
  angle = degrees.to_radians()
  (joint.0 + length * angle.sin(), joint.1 + length * angle.cos())
}

// Turns a figure clockwise about its origin, and then moves that to `origin`.
pub fn placed(figure: [Mark], origin: Point, degrees: F64 = 0.0) -> Picture {
  (sin, cos) = (degrees.to_radians().sin(), degrees.to_radians().cos())
  figure.map(mark => {
    points =
      mark.points.map(((x, y)) => (origin.0 + x * cos - y * sin, origin.1 + x * sin + y * cos))
    Mark { ..mark, points }
  })
}

// A sine wave that repeats once in each whole `phase`.
pub fn wave(phase: F64) -> F64 { (phase * tau).sin() }

// Each frame is painted on its own tint, like a hand-colored film. Seen from the wrong distance,
// the tints make bands, which widen as the rider nears the seat. They're about equally bright, so
// that a film doesn't flash.
pub fn tint_of(frame: Int, frames: Int) -> Color {
  phase = F64(frame) / F64(frames)
  (warmth, pallor) = (wave(phase + 0.25), wave(phase))
  colors.rgb(
    channel(246 + 9 * warmth),
    channel(198 - 12 * warmth - 7 * pallor),
    channel(150 + 66 * pallor),
  )
}

fn channel(level: F64) -> u8 { u8(level.round().to_int_clamped(0, 255)) }

// This is none for a mark that's filled.
pub fn Mark.stroke_width(self) -> F64? {
  match @form {
    :blob | :polygon => none
    :curve(width) | :line(width) => width
  }
}

// The mark's outline as an SVG path, which a canvas can draw too.
pub fn Mark.path(self) -> Text {
  first = @points.first() else return ""
  last = @points[@points.size - 1]

  // A canvas draws nothing for a line that has no length, so a dot is given a very short one.
  if @points.all(point => point == first) { return "M{text_of(first)}h0.1" }
  match @form {
    :polygon | :line(_) => "M{text_of(first)}" + @points.map(it => "L{text_of(it)}").join("")
    :curve(_) => "M{text_of(first)}{bends(@points)}L{text_of(last)}"
    :blob => "M{text_of(halfway(last, first))}{bends(@points + [first])}"
  }
}

fn bends(points: [Point]) -> Text {
  var path = ""
  for i in 1..points.size {
    path += "Q{text_of(points[i - 1])} {text_of(halfway(points[i - 1], points[i]))}"
  }

  path
}

fn halfway(a: Point, b: Point) -> Point { ((a.0 + b.0) / 2.0, (a.1 + b.1) / 2.0) }

fn text_of(point: Point) -> Text { "{point.0.round_to(1)} {point.1.round_to(1)}" }

expect dot(:ink, 4, (1, 2)).path() == "M1 2h0.1"
expect curve(:ink, 4, [(0, 0), (4, 2)]).path() == "M0 0Q0 0 2 1L4 2"
expect blob(:ink, [(0, 0), (4, 0), (0, 4)]).path() == "M0 2Q0 0 2 0Q4 0 2 2Q0 4 0 2"
expect placed([dot(:ink, 4, (10, 0))], (5, 5), degrees: 90)[0].path() == "M5 15h0.1"

test "each frame of a loop has a tint of its own" {
  frames = each(3..=14)
  tints = List.filled_by(frames, frame => tint_of(frame, frames))
  expect tints.all(tint => tints.count(other => other == tint) == 1)
}
