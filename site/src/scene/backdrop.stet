// The evening sky, and the hills and the trees behind the walls.
import browser
import math { tau }
import ./camera { Camera, Flat }

// A number from 0 to 1 that looks random, but is always the same for the same place and salt.
pub fn scatter(place: Int, salt: Int) -> F64 {
  ((F64(place % 10_007) * 12.9898 + F64(salt) * 78.233).sin() * 43_758.5453).floor_mod(1.0)
}

pub fn fill_disc(pen: CanvasRenderingContext2D, x: F64, y: F64, radius: F64) {
  pen.begin_path()
  pen.arc(x, y, radius, 0, tau)
  pen.fill()
}

pub fn paint_backdrop(pen: CanvasRenderingContext2D, camera: Camera) {
  paint_sky(pen, camera)
  paint_hills(pen, camera.flat(260), "#94588c", 44)
  paint_hills(pen, camera.flat(90), "#5f4278", 10)
  paint_meadow(pen, camera)
  paint_trees(pen, camera.flat(26), "#3d3563", 13)
  paint_trees(pen, camera.flat(9), "#24284a", 17)
}

fn paint_sky(pen: CanvasRenderingContext2D, camera: Camera) {
  sky = pen.create_linear_gradient(0, 0, 0, camera.horizon())
  sky.add_color_stop(0, "#35327a")
  sky.add_color_stop(0.35, "#8a55a0")
  sky.add_color_stop(0.7, "#e8848f")
  sky.add_color_stop(1, "#ffc48a")
  pen.fill_style = sky
  pen.fill_rect(0, 0, camera.width, camera.horizon())

  for star in 0..50 {
    depth = scatter(star, 1)
    pen.fill_style = "rgb(255 245 225 / {0.9 * (1 - depth)})"
    radius = camera.height * (0.001 + 0.0012 * scatter(star, 2))
    fill_disc(pen, camera.width * scatter(star, 3), camera.horizon() * 0.4 * depth, radius)
  }
}

fn paint_hills(pen: CanvasRenderingContext2D, flat: Flat, color: Str, height: F64) {
  step = height / 4
  (first, last) = flat.in_view(step)
  pen.fill_style = color
  pen.begin_path()
  pen.move_to(0, flat.ground + 1)
  for i in first..=last + 1 {
    roll = 0.75 + 0.25 * (F64(i) * 0.19).sin() + 0.1 * (F64(i) * 0.47).sin()
    pen.line_to(flat.x(F64(i) * step), flat.y(height * roll))
  }

  pen.line_to(flat.canvas_width, flat.ground + 1)
  pen.fill()
}

fn paint_meadow(pen: CanvasRenderingContext2D, camera: Camera) {
  (far, near) = (camera.flat(90).ground, camera.flat(-2).ground)
  grass = pen.create_linear_gradient(0, far, 0, near)
  grass.add_color_stop(0, "#4d4d70")
  grass.add_color_stop(1, "#1b3a36")
  pen.fill_style = grass
  pen.fill_rect(0, far, camera.width, near - far)
}

fn paint_trees(pen: CanvasRenderingContext2D, flat: Flat, color: Str, spacing: F64) {
  (first, last) = flat.in_view(spacing)
  pen.fill_style = color
  for tree in first - 1..=last + 1 {
    place = (F64(tree) + 0.7 * scatter(tree, 4)) * spacing
    height = 8 + 4 * scatter(tree, 5)
    pen.fill_rect(
      flat.x(place - 0.2),
      flat.y(height / 2),
      0.4 * flat.scale,
      height / 2 * flat.scale,
    )
    for bough in 0..16 {
      // Boughs spiral out from the middle of the crown, which leaves no holes in it.
      (angle, reach) = (F64(bough) * 2.4 + height, F64(bough).sqrt() * 0.06 * height)
      (x, y) = (place + 0.8 * reach * angle.cos(), 0.62 * height + reach * angle.sin())
      fill_disc(
        pen,
        flat.x(x),
        flat.y(y),
        height * (0.08 + 0.04 * scatter(tree, bough)) * flat.scale,
      )
    }
  }
}

test "scattered numbers are between 0 and 1" (place: Int) { expect 0.0 <= scatter(place, 3) <= 1.0 }
