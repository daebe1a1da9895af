// A gap can be narrower than a pixel. But a pixel has one color, which is the wall's at its middle,
// and that may be behind a picket. Left alone, hidden strips would leak through the fence in bands.
// So this gathers the light that really comes through each gap, and gives it to that gap's pixels.
import browser
import ../lane { Screen }
import ../units { in_meters }
import ./camera { Flat }
import ./screen { mural_top, paint_pictures, plinth }

// These are spread evenly across each gap.
const lines_of_sight = 4

// Each of `count` columns holds what's seen through one gap, starting with gap `first`. Stretched
// to `width` from `left` in the view, each is centered on its gap.
pub data Light { columns: HTMLCanvasElement, first: Int, count: Int, left: F64, width: F64 }

// This is none if the fence is out of sight. `scratch` is a canvas that's as high as the view.
pub fn gather_light(
  scratch: CanvasRenderingContext2D,
  fence: Flat,
  wall: Flat,
  screen: Screen,
  mural: HTMLCanvasElement,
) -> Light? {
  (pitch, gap) = (in_meters(screen.fence.pitch()), in_meters(screen.fence.gap))
  (leftmost, rightmost) = fence.in_view(pitch)
  first = max(leftmost, screen.first_gap() + 1)
  count = min(rightmost + 1, screen.last_gap()) + 1 - first
  if count <= 0 { return none }
  if scratch.canvas.width < count { scratch.canvas.width = count }
  scratch.clear_rect(0, 0, scratch.canvas.width, scratch.canvas.height)

  // The whole wall is squeezed until each column's middle is on a line of sight through its gap.
  (start, spacing) = (F64(first) * pitch, pitch * fence.scale)
  scratch.save()
  scratch.image_smoothing_enabled = false
  for i in 0..lines_of_sight {
    crossing = fence.x(start + gap * (F64(i) + 0.5) / F64(lines_of_sight))
    scratch.set_transform(1 / spacing, 0, 0, 1, 0.5 - crossing / spacing, 0)
    scratch.global_alpha = 1 / F64(i + 1)  // This keeps a running average.
    paint_pictures(scratch, wall, screen, mural)
  }

  scratch.restore()
  left = fence.x(start + (gap - pitch) / 2)
  Light { columns: scratch.canvas, first, count, left, width: F64(count) * spacing }
}

// This goes over the wall, and under the pickets.
pub fn paint_light(pen: CanvasRenderingContext2D, wall: Flat, screen: Screen, light: Light) {
  top = max(wall.y(mural_top(screen)), 0).floor()
  height = wall.y(plinth).ceil() - top
  pen.save()
  pen.image_smoothing_enabled = false
  pen.draw_image(light.columns, 0, top, light.count, height, light.left, top, light.width, height)
  pen.restore()
}
