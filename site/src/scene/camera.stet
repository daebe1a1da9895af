// Perspective. The rider looks straight across the lane, and all that she sees is flat and faces
// her, like stage scenery. Lengths in the scene are in meters.
import ../units { Eye, in_meters }

pub const eye_height = 1.5

// The width and the height are those of the canvas, in its own pixels.
pub data Camera { eye: Eye, width: F64, height: F64 }

// This lens fits one picture on the canvas, when it's seen from its seat.
pub fn Camera.focal_length(self) -> F64 { min(@height * 0.98, @width * 1.1) }

// She lowers her gaze as she nears the fence, which keeps its foot in view.
pub fn Camera.horizon(self) -> F64 {
  @height * 0.5 + @focal_length() * (0.23 - (eye_height - 0.5) / in_meters(@eye.distance))
}

// A flat that stands on the ground. `left` and `ground` are the pixel that its origin is seen at.
pub data Flat { left: F64, ground: F64, scale: F64, canvas_width: F64 }

// The flat that's this far behind the fences, and is measured from `origin` along the lane.
pub fn Camera.flat(self, behind: F64, origin: Int = 0) -> Flat {
  scale = @focal_length() / (in_meters(@eye.distance) + behind)
  Flat {
    left: @width / 2 + in_meters(origin - @eye.along) * scale,
    ground: @horizon() + eye_height * scale,
    scale,
    canvas_width: @width,
  }
}

pub fn Flat.x(self, along: F64) -> F64 { @left + along * @scale }

pub fn Flat.y(self, height: F64) -> F64 { @ground - height * @scale }

// If the flat is divided into lengths of `spacing`, these are the first and the last in view.
pub fn Flat.in_view(self, spacing: F64) -> (Int, Int) {
  pixels = spacing * @scale
  first = (-@left / pixels).floor()
  last = ((@canvas_width - @left) / pixels).floor()
  (first.to_int_clamped(), last.to_int_clamped())
}

test "what's twice as far away looks half as big, and moves half as far" {
  camera = Camera { eye: Eye { along: 1_000_000, distance: 5_000_000 }, width: 1000, height: 500 }
  (near, far) = (camera.flat(0), camera.flat(5))
  expect (near.scale, far.scale) == (98.0, 49.0)
  expect (near.x(0), far.x(0)) == (402.0, 451.0)
  expect near.in_view(2) == (-3, 3)
}
