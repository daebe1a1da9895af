// The tools that she has chosen, which are the same for every loop.
import ./picture { Paint }
import ./sketch { Brush }

pub var paint = Paint.ink
pub var brush = Brush.medium
pub var is_erasing = false

pub fn choose_paint(choice: Paint) {
  @paint = choice
  put_down_eraser()
}

pub fn choose_brush(choice: Brush) {
  @brush = choice
  put_down_eraser()
}

pub fn choose_eraser() { @is_erasing = true }

pub fn put_down_eraser() { @is_erasing = false }
