// The lit sign in the garden before each wall.
import browser
import ./backdrop { fill_disc }
import ./camera { Flat }

// The sign is drawn in centimeters, from its foot at the flat's origin.
pub fn paint_sign(pen: CanvasRenderingContext2D, flat: Flat, number: Int) {
  if flat.x(2) < 0 or flat.x(-2) > flat.canvas_width { return }
  pen.save()
  pen.translate(flat.left, flat.ground)
  pen.scale(flat.scale / 100, flat.scale / 100)
  pen.fill_style = "#1d0d16"
  for x in [-80, 68] { pen.fill_rect(x, -130, 12, 130) }
  pen.fill_style = "#a3202f"
  pen.fill_rect(-120, -280, 240, 160)
  pen.fill_style = "#fff0cf"
  pen.fill_rect(-100, -260, 200, 120)
  paint_bulbs(pen)

  pen.fill_style = "#3a1420"
  pen.text_align = :center
  pen.font = "bold 26px Georgia, serif"
  pen.fill_text("SCREEN", 0, -225)
  pen.font = "bold 76px 'Times New Roman', serif"
  pen.fill_text("{number}", 0, -158)
  pen.restore()
}

fn paint_bulbs(pen: CanvasRenderingContext2D) {
  pen.fill_style = "#ffd876"
  for x in -110..=110 by 20 {
    for y in -270..=-130 by 20 {
      if x.abs() == 110 or y == -270 or y == -130 { fill_disc(pen, F64(x), F64(y), 4.5) }
    }
  }
}
