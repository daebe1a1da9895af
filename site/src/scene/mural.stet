// Cuts a film's frames into strips, and pastes them into one picture's worth of wall.
import browser
import colors { Color }
import ../picture { Mark, Picture, picture_height, picture_width, tint_of }
import ../strips { FrameCount, columns, frame_of }

const strip_pixels = 4
const mural_height = 700

pub fn paint_mural(pen: CanvasRenderingContext2D, frames: [Picture]) {
  count: FrameCount = frames.size
  width = columns * count * strip_pixels
  sheets = List.filled_by(count, i => paint_sheet(frames[i], tint_of(i, count), width))
  pen.canvas.width = width
  pen.canvas.height = mural_height
  for strip in 0..columns * count {
    x = strip * strip_pixels
    sheet = sheets[frame_of(strip, count)]
    pen.draw_image(sheet, x, 0, strip_pixels, mural_height, x, 0, strip_pixels, mural_height)
  }
}

// Paints the middle of one of a mural's strips, in one column of pixels.
pub fn paint_strip(
  pen: CanvasRenderingContext2D,
  mural: HTMLCanvasElement,
  strip: Int,
  x: Int,
  top: F64,
  height: F64,
) {
  middle = strip * strip_pixels + strip_pixels / 2
  pen.draw_image(mural, middle, 0, 1, mural_height, x, top, 1, height)
}

pub fn blank_canvas(width: Int, height: Int) -> CanvasRenderingContext2D {
  canvas = document.create_element("canvas")
  canvas.width = width
  canvas.height = height
  canvas.get_context("2d") else panic("this browser has no 2D canvas")
}

fn paint_sheet(marks: [Mark], tint: Color, width: Int) -> HTMLCanvasElement {
  pen = blank_canvas(width, mural_height)
  pen.scale(F64(width) / picture_width, F64(mural_height) / picture_height)
  pen.fill_style = "{tint}"
  pen.fill_rect(0, 0, picture_width, picture_height)
  pen.line_cap = :round
  pen.line_join = :round
  for mark in marks { paint_mark(pen, mark) }
  pen.canvas
}

fn paint_mark(pen: CanvasRenderingContext2D, mark: Mark) {
  if mark.stroke_width() is some(width) {
    pen.stroke_style = mark.paint.color
    pen.line_width = width
    pen.stroke(Path2D(mark.path()))
  } else {
    pen.fill_style = mark.paint.color
    pen.fill(Path2D(mark.path()))
  }
}
