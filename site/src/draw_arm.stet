// Draws a stretch of an arm in ink: its outline, shading, belly and suckers.
import math { pi }
import ./arm { bead_spacing }
import ./geometry { Point }
import ./marks { Mark, filled, flick }
import ./paths { Line, circle, ellipse }
import ./skin { Section, Skin, sucker_radius }
import ./weave { margin }

// The body is narrower than its beads, which leaves room for the suckers to stand out from it.
const body_share = 0.9

// How much farther each coat runs than the one under it, and how far the last one does in all.
const coat_step = 0.8
const longest_overhang = 5.0 * coat_step

// Draws from one bead to another, or as far as the arm has grown. A long curl is drawn a half turn
// at a time, so that where it crosses itself, the part that's nearer the tip is on top.
pub fn draw_stretch(skin: Skin, from: Int, to: Int) -> List<Mark> {
  end = min(to, skin.sections.size - 1)
  var marks = List<Mark>(), start = from
  for at in from + 1..=end {
    along = skin.sections[at].along
    if at == end or skin.sections[start..at].any(earlier => earlier.along.dot(along) < -0.9) {
      marks.append(draw_piece(skin, start, at))
      start = at
    }
  }

  marks
}

// The paper under an arm, which keeps the waves from running into it.
pub fn arm_rim(skin: Skin) -> Mark {
  tip = skin.sections[skin.sections.size - 1]
  filled(:paper, [
    band(skin.sections, 0.0, it => (-it.radius - 3.5, it.radius + 3.5)),
    circle(tip.center, tip.radius + 3.5),
  ])
}

// Each coat runs a little past the one under it, so that no hairline shows where two pieces meet.
fn draw_piece(skin: Skin, from: Int, to: Int) -> List<Mark> {
  sections = skin.sections[from..to + 1]
  last = skin.sections.size - 1
  overhang = if to == last { 0.6 * coat_step } else { coat_step }
  var outline: List<Line> = [band(sections, 0.3, it => (-outer(it), outer(it)))]
  var flesh: List<Line> = [band(sections, 1.5 * overhang, it => (-inner(it), inner(it)))]
  if to == last {
    tip = skin.sections[last]
    outline.push(circle(tip.center, outer(tip)))
    flesh.push(circle(tip.center, inner(tip)))
  }

  [
    filled(:line, outline),
    filled(:skin, flesh),
    filled(:shade, on_both_sides(sections, 2.5 * overhang, shade_width)),
    filled(:belly, [band(sections, 3.0 * overhang, gleam)]),
    filled(:line, hatching(skin.sections, from, to)),
    filled(:line, on_both_sides(sections, 4.0 * overhang, belly_border)),
    filled(:belly, on_both_sides(sections, 5.0 * overhang, belly_width)),
  ] + suckers(skin, from, to)
}

fn line_width(section: Section) -> F64 { 1.7 + 0.125 * section.radius }
fn outer(section: Section) -> F64 { body_share * section.radius }
fn inner(section: Section) -> F64 { max(0.0, outer(section) - line_width(section)) }

// `side` is -1 for the left of an arm, and 1 for its right.
fn darkness(section: Section, side: F64) -> F64 {
  if side < 0.0 { section.left_dark } else { section.right_dark }
}

fn shade_width(section: Section, side: F64) -> F64 {
  dark = darkness(section, side)
  inner(section) * dark * (0.55 + 0.45 * dark)
}

// A place on a section, measured to the right of the spine.
fn across(section: Section, offset: F64) -> Point {
  section.center + section.along.right() * offset
}

// A strip along the arm, whose left and right edges are given by `edges`.
fn band(sections: [Section], overhang: F64, edges: fn(Section) -> (F64, F64)) -> Line {
  count = sections.size
  var shape = List.filled(2 * count, Point {})
  for at, section in sections {
    (left, right) = edges(section)
    beyond = section.along
      * if at == 0 { -overhang } else if at == count - 1 { overhang } else { 0.0 }
    shape[at] = across(section, left) + beyond
    shape[2 * count - 1 - at] = across(section, right) + beyond
  }

  shape
}

// A strip along each edge of the arm. It laps over the outline a little, to hide the skin under it.
fn on_both_sides(sections: [Section], overhang: F64, width: fn(Section, F64) -> F64) -> List<Line> {
  [-1.0, 1.0].map(side => band(sections, overhang, it => {
    depth = width(it, side)
    (side * (inner(it) - depth), side * (inner(it) + min(0.5, depth)))
  }))
}

// The angle round the arm from the viewer to the middle of its underside. At a right angle or
// more, that's out of sight.
fn belly_angle(section: Section) -> F64 { 2.45 - 1.5 * section.roll.abs() }

fn belly_width(section: Section, side: F64) -> F64 {
  if section.roll * side <= 0.0 { return 0.0 }
  inner(section) * (1.0 - min(pi / 2.0, belly_angle(section) - 0.88).sin())
}

// The belly, and the line of ink between it and the back.
fn belly_border(section: Section, side: F64) -> F64 {
  width = belly_width(section, side)
  width + min(0.45 * line_width(section), width)
}

// A thin streak of light on whichever side is the brighter.
fn gleam(section: Section) -> (F64, F64) {
  lean = (section.left_dark - section.right_dark).clamp(-0.55, 0.55)
  brightness = (0.36 - min(section.left_dark, section.right_dark)) * max(0.0, lean.abs() - 0.2)
  (middle, half) = (lean * inner(section), max(0.0, brightness) * 1.9 * inner(section))
  (middle - half, middle + half)
}

// Strokes that curve round the arm from each edge, and are longer where it's darker.
fn hatching(sections: [Section], from: Int, to: Int) -> List<Line> {
  var strokes = List<Line>()
  for at in from..=to {
    section = sections[at]
    if section.radius < 5.0 { continue }
    for side in [-1.0, 1.0] {
      dark = darkness(section, side)
      depth = section.pattern.sqrt() * (dark - 0.14) * if at % 2 == 0 { 1.9 } else { 1.2 }
      if depth < 0.12 or depth * inner(section) < belly_width(section, side) { continue }
      start = side * (inner(section) + 0.5)
      strokes.push(
        flick(
          across(section, start),
          across(section, start * (1.0 - depth)),
          1.4 + 2.2 * dark,
          bow: 0.06 * side,
        )
      )
    }
  }

  strokes
}

// An ellipse, with its radius along the arm and its radius across it.
data Sucker { center: Point, along: Point, across: Point }

// Two rows come round the edge as the arm rolls. The one that's nearer the viewer is drawn last.
fn suckers(skin: Skin, from: Int, to: Int) -> List<Mark> {
  [0.46, -0.46].flat_map(row => {
    in_view = skin.suckers.filter_map(at => {
      nearest = at.clamp(from, to)
      sucker = try sucker_on(skin.sections[at], row)
      if is_painted_over(sucker, skin.sections[nearest], (at - nearest).abs()) {
        sucker
      } else {
        none
      }
    })

    [
      filled(:line, in_view.map(it => ellipse(it.center, it.along, it.across))),
      filled(:paper, in_view.map(it => ellipse(it.center, it.along * 0.72, it.across * 0.68))),
      filled(:line, in_view.map(it => ellipse(it.center, it.along * 0.32, it.across * 0.28))),
    ]
  })
}

// A sucker is seen more squarely as it comes round. Near the tip, the two rows become one.
fn sucker_on(section: Section, row: F64) -> Sucker? {
  angle = belly_angle(section) + if section.radius < 10.0 { 0.0 } else { row }
  if angle > 1.62 or section.radius < 4.2 { return none }
  size = sucker_radius(section.radius)
  width = size * (0.52 + 0.5 * angle.cos())
  offset = min(angle.sin() * outer(section), section.radius - width)
  Sucker {
    center: across(section, section.roll.sign() * offset),
    along: section.along * size,
    across: section.along.right() * width,
  }
}

// A piece draws its own suckers, and any just past its ends that its coats have run over. It leaves
// one that would carry its ink outside the margin that the weave allows for.
fn is_painted_over(sucker: Sucker, nearest: Section, beads_past_end: Int) -> Bool {
  size = sucker.along.length()
  beads_past_end == 0
    or (F64(beads_past_end) * bead_spacing < size + longest_overhang
      and sucker.center.distance(nearest.center) + size < nearest.radius + margin - 0.2)
}
