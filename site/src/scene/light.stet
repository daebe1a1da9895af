// Left alone, a gap would show parts of two strips, and so two frames at once. One that's narrower
// than a pixel would also let hidden strips leak through in bands. So this gives all of a gap's
// pixels the light of the one strip that's in line with its middle.
import browser
import ../lane { Screen }
import ../units { Eye, in_meters }
import ./camera { Flat }
import ./mural { paint_strip }
import ./screen { border, brick_color, mural_top, plinth }

// Each of `count` columns holds what's seen through one gap, starting with gap `first`. Stretched
// to `width` from `left` in the view, each is centered on its gap.
pub data Light { columns: HTMLCanvasElement, first: Int, count: Int, left: F64, width: F64 }

// This is none if the fence is out of sight. `scratch` is a canvas that's as high as the view,
// and the eye is measured from the start of the wall.
pub fn gather_light(
  scratch: CanvasRenderingContext2D,
  fence: Flat,
  wall: Flat,
  screen: Screen,
  mural: HTMLCanvasElement,
  eye: Eye,
) -> Light? {
  (pitch, gap) = (in_meters(screen.fence.pitch()), in_meters(screen.fence.gap))
  (leftmost, rightmost) = fence.in_view(pitch)
  first = max(leftmost, screen.first_gap() + 1)
  count = min(rightmost + 1, screen.last_gap()) + 1 - first
  if count <= 0 { return none }
  if scratch.canvas.width < count { scratch.canvas.width = count }
  scratch.clear_rect(0, 0, scratch.canvas.width, scratch.canvas.height)

  top = wall.y(mural_top(screen))
  height = wall.y(plinth) - top
  scratch.image_smoothing_enabled = false
  scratch.fill_style = brick_color
  for column in 0..count {
    if screen.strip_in_sight(first + column, eye) is some(strip) {
      paint_strip(scratch, mural, strip, column, top, height)
    } else if meets_wall(screen, first + column, eye) {
      scratch.fill_rect(column, top, 1, height)
    }
  }

  left = fence.x(F64(first) * pitch + (gap - pitch) / 2)
  Light { columns: scratch.canvas, first, count, left, width: F64(count) * pitch * fence.scale }
}

fn meets_wall(screen: Screen, gap_number: Int, eye: Eye) -> Bool {
  place = in_meters(screen.fence.strip_through(gap_number, eye) * screen.fence.strip)
  -border <= place < in_meters(screen.length()) + border
}

// This goes over the wall, and under the pickets.
pub fn paint_light(pen: CanvasRenderingContext2D, wall: Flat, screen: Screen, light: Light) {
  top = max(wall.y(mural_top(screen)), 0).floor()
  height = wall.y(plinth).ceil() - top
  pen.save()
  pen.image_smoothing_enabled = false
  pen.draw_image(light.columns, 0, top, light.count, height, light.left, top, light.width, height)
  pen.restore()
}
