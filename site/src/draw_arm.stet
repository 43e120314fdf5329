// Draws a stretch of an arm in ink: its outline, shading, belly and suckers.
import math { pi }
import ./geometry { Point }
import ./marks { Mark, filled, flick }
import ./paths { Line, circle, ellipse }
import ./skin { Section, Skin, sucker_radius }

// The body is narrower than its beads, which leaves room for the suckers to stand out from it.
const body_share = 0.9

// Draws from one bead to another, or as far as the arm has grown. A long curl is drawn a half turn
// at a time, so that where it crosses itself, the part that's nearer the tip is on top.
pub fn draw_stretch(skin: Skin, from: Int, to: Int) -> List<Mark> {
  end = min(to, skin.sections.size - 1)
  var marks = List<Mark>(), start = from
  for at in from + 1..=end {
    if at == end or skin.sections[at].along.dot(skin.sections[start].along) < -0.9 {
      marks.append(draw_piece(skin, start, at))
      start = at
    }
  }

  marks
}

// The paper under an arm, which keeps the waves from running into it.
pub fn arm_rim(skin: Skin) -> Mark {
  tip = skin.sections[skin.sections.size - 1]
  filled(:paper, [
    band(skin.sections, 0.0, it => (-it.radius - 3.5, it.radius + 3.5)),
    circle(tip.center, tip.radius + 3.5),
  ])
}

// Each coat runs a little past the one under it, so that no hairline shows where two pieces meet.
fn draw_piece(skin: Skin, from: Int, to: Int) -> List<Mark> {
  sections = skin.sections[from..to + 1]
  has_tip = to == skin.sections.size - 1
  var outline: List<Line> = [band(sections, 0.3, it => (-outer(it), outer(it)))]
  var flesh: List<Line> = [
    band(sections, if has_tip { 1.0 } else { 1.4 }, it => (-inner(it), inner(it))),
  ]
  if has_tip {
    tip = skin.sections[to]
    outline.push(circle(tip.center, outer(tip)))
    flesh.push(circle(tip.center, inner(tip)))
  }

  overhang = if has_tip { 1.0 } else { 2.4 }
  [
    filled(:line, outline),
    filled(:skin, flesh),
    filled(:shade, [
      band(sections, overhang, it => (-inner(it), -inner(it) * (1.0 - shade_width(it.left_dark)))),
      band(sections, overhang, it => (inner(it) * (1.0 - shade_width(it.right_dark)), inner(it))),
    ]),
    filled(:belly, [band(sections, overhang + 0.5, gleam)]),
    filled(:line, [band(sections, overhang + 0.5, it => belly(it, 0.45 * line_width(it)))]),
    filled(:belly, [band(sections, overhang + 1.4, it => belly(it, 0.0))]),
    filled(:line, hatching(skin.sections, max(0, from - 1), min(to + 1, skin.sections.size - 1))),
  ] + suckers(skin, from, to)
}

fn line_width(section: Section) -> F64 { 1.7 + 0.125 * section.radius }
fn outer(section: Section) -> F64 { body_share * section.radius }
fn inner(section: Section) -> F64 { max(0.0, outer(section) - line_width(section)) }
fn shade_width(dark: F64) -> F64 { dark * (0.55 + 0.45 * dark) }

// A place on a section, measured to the right of the spine.
fn across(section: Section, offset: F64) -> Point {
  section.center + section.along.right() * offset
}

// A strip along the arm, whose left and right edges are given by `edges`.
fn band(sections: [Section], overhang: F64, edges: fn(Section) -> (F64, F64)) -> Line {
  count = sections.size
  var shape = List.filled(2 * count, Point {})
  for at, section in sections {
    (left, right) = edges(section)
    beyond = section.along
      * if at == 0 { -overhang } else if at == count - 1 { overhang } else { 0.0 }
    shape[at] = across(section, left) + beyond
    shape[2 * count - 1 - at] = across(section, right) + beyond
  }

  shape
}

// The angle round the arm from the viewer to the middle of its underside. At a right angle or
// more, that's out of sight.
fn belly_angle(section: Section) -> F64 { 2.45 - 1.5 * section.roll.abs() }

fn belly(section: Section, border: F64) -> (F64, F64) {
  edge = inner(section)
  width = edge * (1.0 - min(pi / 2.0, belly_angle(section) - 0.88).sin())
  start = edge - width - border * min(1.0, width / 2.0)
  if section.roll < 0.0 { (-edge, -start) } else { (start, edge) }
}

// A thin streak of light on whichever side is the brighter.
fn gleam(section: Section) -> (F64, F64) {
  lean = (section.left_dark - section.right_dark).clamp(-0.55, 0.55)
  brightness = (0.36 - min(section.left_dark, section.right_dark)) * max(0.0, lean.abs() - 0.2)
  (middle, half) = (lean * inner(section), max(0.0, brightness) * 1.9 * inner(section))
  (middle - half, middle + half)
}

// Strokes that curve round the arm from each edge, and are longer where it's darker.
fn hatching(sections: [Section], from: Int, to: Int) -> List<Line> {
  var strokes = List<Line>()
  for at in from..=to {
    section = sections[at]
    if section.radius < 5.0 { continue }
    for (side, dark) in [(-1.0, section.left_dark), (1.0, section.right_dark)] {
      depth = (dark - 0.14) * if at % 2 == 0 { 1.9 } else { 1.2 }
      is_under_suckers = section.roll * side > 0.45 and dark < 0.65
      if depth < 0.12 or is_under_suckers { continue }
      start = side * (inner(section) + 0.5)
      strokes.push(
        flick(
          across(section, start),
          across(section, start * (1.0 - depth)),
          1.4 + 2.2 * dark,
          bow: 0.1 * side,
        )
      )
    }
  }

  strokes
}

// Two rows come round the edge as the arm rolls, and are seen more squarely as they do.
fn suckers(skin: Skin, from: Int, to: Int) -> List<Mark> {
  var marks = List<Mark>()
  for row in [0.46, -0.46] {
    var rims = List<Line>(), cups = List<Line>(), holes = List<Line>()
    for at in skin.suckers {
      section = skin.sections[at]
      size = sucker_radius(section.radius)
      angle = belly_angle(section) + if section.radius < 10.0 { 0.0 } else { row }
      is_near_piece = F64(from - at) * 4.0 < size + 5.0 and F64(at - to) * 4.0 < size + 5.0
      if angle > 1.62 or section.radius < 4.2 or not is_near_piece { continue }

      (along, side) =
        (section.along * size, section.along.right() * (size * (0.52 + 0.5 * angle.cos())))
      center = across(
        section,
        section.roll.sign() * min(angle.sin() * outer(section), section.radius - side.length()),
      )
      rims.push(ellipse(center, along, side))
      cups.push(ellipse(center, along * 0.72, side * 0.68))
      holes.push(ellipse(center, along * 0.32, side * 0.28))
    }

    marks.append([filled(:line, rims), filled(:paper, cups), filled(:line, holes)])
  }

  marks
}
