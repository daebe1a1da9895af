// Bright gaps dazzle a real eye. A screen can't shine like that, and the picture would be very dim,
// so this takes whatever light has come through the gaps and smears it over the pickets.
import browser
import ../lane { Screen }
import ../units { in_meters }
import ./camera { Flat }
import ./screen { fence_ends, mural_top, plinth }

const strength = 0.62

// `scratch` is a canvas to work in, which is as wide as the pen's.
pub fn paint_glare(
  pen: CanvasRenderingContext2D,
  scratch: CanvasRenderingContext2D,
  fence: Flat,
  wall: Flat,
  screen: Screen,
) {
  (from, to) = fence_ends(screen)
  (left, top) = (max(fence.x(from), 0).ceil(), max(wall.y(mural_top(screen)), 0).ceil())
  width = min(fence.x(to), fence.canvas_width).floor() - left
  height = wall.y(plinth).floor() - top
  if width <= 0 or height <= 0 { return }

  rows = scratch.canvas.height
  scratch.clear_rect(0, 0, scratch.canvas.width, rows)
  scratch.draw_image(pen.canvas, left, top, width, height, 0, 0, width, rows)
  smear(scratch, in_meters(screen.fence.pitch()) * fence.scale)

  pen.save()
  pen.global_composite_operation = :lighten
  pen.global_alpha = strength
  pen.draw_image(scratch.canvas, 0, 0, width, rows, left, top, width, height)
  pen.restore()
}

// Each pass doubles the width of the light. The last is fainter, so a picket keeps a dark middle.
fn smear(scratch: CanvasRenderingContext2D, pitch: F64) {
  scratch.save()
  scratch.global_composite_operation = :lighten
  for (share, alpha) in [(0.125, 1.0), (-0.25, 1.0), (0.5, 0.6)] {
    scratch.global_alpha = alpha
    scratch.draw_image(scratch.canvas, (share * pitch).round(), 0)
  }

  scratch.restore()
}
