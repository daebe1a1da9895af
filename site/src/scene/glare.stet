// Bright gaps dazzle a real eye. A screen can't shine like that, and the picture would be very dim,
// so this takes whatever light has come through the gaps and smears it over the pickets.
import browser
import ../lane { Screen }
import ./camera { Flat }
import ./light { Light }
import ./screen { fence_ends, gap_edges, mural_top, picket_color, plinth }

// A picket gets this much of the light in the gaps on either side of it. The light is warmed too,
// since a yellow that's only dimmed looks green.
const strength = "rgb(172 146 118)"

// `scratch` is a canvas to work in, which is as wide as the pen's.
pub fn paint_glare(
  pen: CanvasRenderingContext2D,
  scratch: CanvasRenderingContext2D,
  fence: Flat,
  wall: Flat,
  screen: Screen,
  light: Light,
) {
  (from, to) = fence_ends(screen)
  (left, top) = (max(fence.x(from), 0).ceil(), max(wall.y(mural_top(screen)), 0).ceil())
  width = min(fence.x(to), fence.canvas_width).floor() - left
  height = wall.y(plinth).floor() - top
  if width <= 0 or height <= 0 { return }

  // Stretching the columns smears each gap's light as far as the next gap.
  rows = scratch.canvas.height
  scratch.fill_style = picket_color
  scratch.fill_rect(left, 0, width, rows)
  scratch.draw_image(light.columns, 0, top, light.count, height, light.left, 0, light.width, rows)
  dim(scratch, left, width)

  // The gaps get none. So a pixel gets as much as it has of a picket, wherever the gap falls in it.
  scratch.fill_style = "black"
  for gap in light.first..light.first + light.count {
    (start, end) = gap_edges(fence, screen, gap)
    scratch.fill_rect(start, 0, end - start, rows)
  }

  pen.save()
  pen.global_composite_operation = :lighter
  pen.draw_image(scratch.canvas, left, 0, width, rows, left, top, width, height)
  pen.restore()
}

// What's as dark as a picket adds no light, and the rest is cut to the glare's strength.
fn dim(scratch: CanvasRenderingContext2D, left: F64, width: F64) {
  scratch.save()
  scratch.global_composite_operation = :difference
  scratch.fill_style = picket_color
  scratch.fill_rect(left, 0, width, scratch.canvas.height)
  scratch.global_composite_operation = :multiply
  scratch.fill_style = strength
  scratch.fill_rect(left, 0, width, scratch.canvas.height)
  scratch.restore()
}
