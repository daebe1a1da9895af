// The verge, and the lane in front of it.
import browser
import math { tau }
import ./backdrop { fill_disc, scatter }
import ./camera { Camera, Flat }

const verge_width = 0.9
const petal_colors = ["#ffe9c2", "#ffc857", "#f58ea8"]

pub fn paint_road(pen: CanvasRenderingContext2D, camera: Camera) {
  edge = camera.flat(-verge_width)
  dust = pen.create_linear_gradient(0, edge.ground, 0, camera.height)
  dust.add_color_stop(0, "#c98d6b")
  dust.add_color_stop(1, "#74496a")
  pen.fill_style = dust
  pen.fill_rect(0, edge.ground, camera.width, camera.height - edge.ground)

  for row in 1..=12 {
    flat = camera.flat(-verge_width - 0.45 * F64(row))
    if not (0 < flat.ground < camera.height) { break }
    paint_pebbles(pen, flat, row)
  }

  paint_flowers(pen, edge)
}

fn paint_pebbles(pen: CanvasRenderingContext2D, flat: Flat, row: Int) {
  (first, last) = flat.in_view(1)
  pen.fill_style = if row % 2 == 0 { "rgb(255 220 180 / 0.2)" } else { "rgb(60 25 60 / 0.2)" }
  for i in first - 1..=last + 1 {
    radius = (0.04 + 0.1 * scatter(i, row + 20)) * flat.scale
    pen.begin_path()
    pen.ellipse(flat.x(F64(i) + scatter(i, row)), flat.ground, radius, radius / 6, 0, 0, tau)
    pen.fill()
  }
}

fn paint_flowers(pen: CanvasRenderingContext2D, flat: Flat) {
  spacing = 0.3
  (first, last) = flat.in_view(spacing)
  for i in first - 1..=last + 1 {
    (place, height) = ((F64(i) + scatter(i, 6)) * spacing, 0.12 + 0.18 * scatter(i, 7))
    pen.fill_style = "#37644a"
    for lean in [-0.09, 0.0, 0.08] {
      pen.begin_path()
      pen.move_to(flat.x(place - 0.02), flat.ground)
      pen.line_to(flat.x(place + lean), flat.y(height - lean.abs() / 2))
      pen.line_to(flat.x(place + 0.02), flat.ground)
      pen.fill()
    }

    if scatter(i, 8) < 0.5 { continue }
    pen.fill_style = petal_colors[i.floor_mod(petal_colors.size)]
    fill_disc(pen, flat.x(place), flat.y(height), 0.028 * flat.scale)
  }
}
