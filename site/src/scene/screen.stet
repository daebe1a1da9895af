// Paints a whole wall, and then the pickets in front of it. Nothing here chooses a frame.
import browser
import ../lane { Screen }
import ../picture { picture_height, picture_width }
import ../units { in_meters }
import ./camera { Flat, eye_height }

// The mural starts this far above the ground.
pub const plinth = 0.25
const rail = 0.12

// The bricks show for this far beyond each end of the mural.
pub const border = 0.2

pub const brick_color = "#7a4744"
pub const picket_color = "#1d0d16"

pub fn mural_top(screen: Screen) -> F64 {
  plinth + in_meters(screen.fence.picture_width()) * picture_height / picture_width
}

// Fills a rectangle of a flat, which is given in meters.
pub fn fill_board(
  pen: CanvasRenderingContext2D,
  flat: Flat,
  from: F64,
  to: F64,
  low: F64,
  high: F64,
) {
  pen.fill_rect(flat.x(from), flat.y(high), (to - from) * flat.scale, (high - low) * flat.scale)
}

pub fn paint_wall(
  pen: CanvasRenderingContext2D,
  flat: Flat,
  screen: Screen,
  mural: HTMLCanvasElement,
) {
  (length, top) = (in_meters(screen.length()), mural_top(screen))
  pen.fill_style = brick_color
  fill_board(pen, flat, -border, length + border, 0, top)
  pen.fill_style = "#a5685a"
  fill_board(pen, flat, -0.3, length + 0.3, top, top + rail)

  width = in_meters(screen.fence.picture_width())
  (first, last) = flat.in_view(width)
  for i in max(first, 0)..min(last + 1, screen.pictures()) {
    left = flat.x(F64(i) * width)
    pen.draw_image(mural, left, flat.y(top), width * flat.scale, (top - plinth) * flat.scale)
  }
}

pub fn paint_fence(pen: CanvasRenderingContext2D, flat: Flat, screen: Screen) {
  (pitch, top) = (in_meters(screen.fence.pitch()), in_line_with(screen, mural_top(screen)))
  pen.fill_style = picket_color
  (first, last) = flat.in_view(pitch)
  for gap in max(first, screen.first_gap())..min(last, screen.last_gap()) + 1 {
    (left, right) = (gap_edges(flat, screen, gap).1, gap_edges(flat, screen, gap + 1).0)
    paint_picket(pen, left, right, flat.y(top + 3 * rail), flat.ground)
  }

  (from, to) = fence_ends(screen)
  pen.fill_style = "#43222b"
  fill_board(pen, flat, from, to, top, top + rail)
  bottom = in_line_with(screen, plinth)
  fill_board(pen, flat, from, to, bottom - rail, bottom)
}

// The height on the fence that's in line with this height on the wall, seen from the seat.
fn in_line_with(screen: Screen, height: F64) -> F64 {
  eye_height + (height - eye_height) * F64(screen.fence.gap) / F64(screen.fence.strip)
}

pub fn fence_ends(screen: Screen) -> (F64, F64) {
  pitch = screen.fence.pitch()
  (
    in_meters(screen.first_gap() * pitch + screen.fence.gap),
    in_meters((screen.last_gap() + 1) * pitch),
  )
}

// Where the gap with this number begins and ends, in pixels.
pub fn gap_edges(flat: Flat, screen: Screen, gap: Int) -> (F64, F64) {
  left = flat.x(in_meters(gap * screen.fence.pitch()))
  width = in_meters(screen.fence.gap) * flat.scale

  // Two pickets that each cover part of a pixel hide less than their sum. So a gap that's wholly
  // inside one pixel is moved to its side, where there's only one of them.
  if left + width < left.floor() + 1 { return (left.floor(), left.floor() + width) }
  (left, left + width)
}

fn paint_picket(pen: CanvasRenderingContext2D, left: F64, right: F64, top: F64, ground: F64) {
  pen.fill_rect(left, top, right - left, ground - top)
  pen.begin_path()
  pen.move_to(left, top + 1)
  pen.line_to((left + right) / 2, top - (right - left))
  pen.line_to(right, top + 1)
  pen.fill()
}
