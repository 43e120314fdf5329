// Paints marks on a canvas.
import browser
import ./geometry { sheet_size }
import ./inks { Ink }
import ./marks { Mark }

// Covers the canvas with paper, and scales it so that the sheet fills it.
pub fn start_sheet(pen: CanvasRenderingContext2D, ink: Ink) {
  scale = F64(pen.canvas.width) / sheet_size
  pen.set_transform(scale, 0, 0, scale, 0, 0)
  pen.line_cap = :round
  pen.line_join = :round
  pen.fill_style = ink.paper
  pen.fill_rect(0, 0, sheet_size, sheet_size)
}

pub fn paint(pen: CanvasRenderingContext2D, marks: [Mark], ink: Ink) {
  for mark in marks {
    pen.begin_path()
    for line in mark.lines {
      for at, spot in line {
        if at == 0 { pen.move_to(spot.x, spot.y) } else { pen.line_to(spot.x, spot.y) }
      }
    }

    if mark.pen is some(width) {
      pen.stroke_style = ink.color(mark.tone)
      pen.line_width = width
      pen.stroke()
    } else {
      pen.fill_style = ink.color(mark.tone)
      pen.fill()
    }
  }
}
