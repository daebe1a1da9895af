// Bright gaps dazzle a real eye. A screen can't shine like that, and the picture would be very dim,
// so this takes whatever light has come through the gaps and smears it over the pickets.
import browser
import ../lane { Screen }
import ../units { in_meters }
import ./camera { Flat }
import ./screen { fence_ends, mural_top, picket_color, plinth }

// A picket ends up this bright, beside the gaps on either side of it.
const strength = 0.8
const copies = 8.0

// `scratch` is a canvas to work in, which is as wide as the pen's.
pub fn paint_glare(
  pen: CanvasRenderingContext2D,
  scratch: CanvasRenderingContext2D,
  fence: Flat,
  wall: Flat,
  screen: Screen,
) {
  (from, to) = fence_ends(screen)
  (left, top) = (max(fence.x(from), 0).ceil(), max(wall.y(mural_top(screen)), 0).ceil())
  width = min(fence.x(to), fence.canvas_width).floor() - left
  height = wall.y(plinth).floor() - top
  if width <= 0 or height <= 0 { return }

  rows = scratch.canvas.height
  scratch.clear_rect(0, 0, scratch.canvas.width, rows)
  scratch.draw_image(pen.canvas, left, top, width, height, 0, 0, width, rows)
  keep_light(scratch, width, strength * F64(screen.fence.frames) / copies)
  smear(scratch, in_meters(screen.fence.pitch()) * fence.scale)

  pen.save()
  pen.global_composite_operation = :lighten
  pen.draw_image(scratch.canvas, 0, 0, width, rows, left, top, width, height)
  pen.restore()
}

// Turns the pickets black, so that they add no light of their own, and dims the gaps to `share`.
fn keep_light(scratch: CanvasRenderingContext2D, width: F64, share: F64) {
  scratch.save()
  scratch.global_composite_operation = :difference
  scratch.fill_style = picket_color
  scratch.fill_rect(0, 0, width, scratch.canvas.height)

  // The light is warmed too, since a yellow that's only dimmed looks green.
  scratch.global_composite_operation = :multiply
  scratch.fill_style = "rgb({255 * share} {202 * share} {190 * share})"
  scratch.fill_rect(0, 0, width, scratch.canvas.height)
  scratch.restore()
}

// Each pass doubles the light, which ends as eight copies spread from one gap to the next.
fn smear(scratch: CanvasRenderingContext2D, pitch: F64) {
  scratch.save()
  scratch.global_composite_operation = :lighter
  for shift in [0.125, 0.25, -0.5] { scratch.draw_image(scratch.canvas, shift * pitch, 0) }
  scratch.restore()
}
