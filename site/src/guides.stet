// What's painted over a design to help with the work, and is left out of the downloads.
import browser
import math { tau }
import ./arm { all_arms, shown_number }
import ./body { root_of }
import ./canvas { paint }
import ./draw_head { draw_head, head_rim }
import ./draw_object { draw_object, object_rim }
import ./edits { Piece }
import ./geometry { Point, point, sheet_size, toward }
import ./holds { reach }
import ./inks { Ink }
import ./layout { Layout }
import ./marks { filled, stroked }
import ./octopus { Octopus }
import ./paths { Line }

// Outlines the protected parts of each letter, and numbers each arm at its tip.
pub fn paint_rules(pen: CanvasRenderingContext2D, octopus: Octopus, ink: Ink) {
  boxes = octopus.layout.protected().map(area => area.corners() + [area.corners()[0]])
  pen.global_alpha = 0.45
  paint(pen, [filled(:brass, boxes)], ink)
  pen.global_alpha = 1.0
  paint(pen, [stroked(:paper, 7, boxes), stroked(:line, 3, boxes)], ink)
  paint_reach(pen, octopus.layout.hub, ink)
  for number, arm in octopus.arms { paint_label(pen, shown_number(number), arm.tip(), ink) }
}

// Fades the design, and shows the piece that's being moved and how far the arms would reach.
pub fn paint_move(
  pen: CanvasRenderingContext2D,
  layout: Layout,
  piece: Piece,
  step: Point,
  ink: Ink,
) {
  pen.global_alpha = 0.6
  pen.fill_style = ink.paper
  pen.fill_rect(0, 0, sheet_size, sheet_size)
  pen.global_alpha = 1.0

  hub = if piece == :head { layout.hub + step } else { layout.hub }
  paint_reach(pen, hub, ink)
  if piece == :head {
    paint(
      pen,
      [head_rim(hub, layout.is_flipped)] + draw_head(hub, is_flipped: layout.is_flipped),
      ink,
    )
  }

  for prop in layout.props {
    if piece == :object(prop.kind) {
      paint(pen, (object_rim(prop) + draw_object(prop)).map(mark => mark.moved(step)), ink)
    }
  }
}

fn paint_reach(pen: CanvasRenderingContext2D, hub: Point, ink: Ink) {
  limit = limit_of_reach(hub)
  paint(pen, [stroked(:paper, 10, [limit])], ink)
  pen.set_line_dash([14.0, 12.0])
  paint(pen, [stroked(:line, 4, [limit])], ink)
  pen.set_line_dash([0.0])
  paint_label(pen, "Limit of reach", point(hub.x, min(limit[45].y, sheet_size - 20.0)), ink)
}

fn paint_label(pen: CanvasRenderingContext2D, text: Str, center: Point, ink: Ink) {
  pen.font = "bold 22px system-ui, sans-serif"
  pen.text_align = :center
  pen.text_baseline = :middle
  half = point(pen.measure_text(text).width / 2.0 - 6.0, 0)
  pill: Line = [center - half, center + half]
  paint(pen, [stroked(:paper, 38, [pill]), stroked(:line, 32, [pill])], ink)
  pen.fill_style = ink.paper
  pen.fill_text(text, center.x, center.y + 1.0)
}

// The line round everything that at least one arm can reach. It has a point every two degrees.
fn limit_of_reach(hub: Point) -> Line {
  List.filled_by(181, step => {
    outward = toward(tau * F64(step) / 180.0)
    distances = all_arms.map(number => {
      root = root_of(hub, number) - hub
      root.dot(outward) + (reach * reach - root.dot(outward.right()).powi(2)).sqrt()
    })

    hub + outward * (distances.max() else reach)
  })
}
