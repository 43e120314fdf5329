// Draws the head and the web, over the roots of the arms.
import math { pi, tau }
import ./arm { arm_count }
import ./body { heading_of, hub_radius }
import ./geometry { Point, point, toward }
import ./marks { Mark, filled, flick, stroked }
import ./paths { Line, circle, direction_at, ellipse, mirrored, path, resampled }

// Both sides run from the crown down to where the outermost arms begin.
const right_side = path(
  "M 22 -255 C 78 -254 110 -212 107 -168 C 105 -132 80 -110 62 -92 C 84 -84 84 -56 68 -46 C 74 -36 84 -30 102 -31.5"
)[0]

const left_side = path(
  "M 22 -255 C -38 -256 -80 -216 -79 -166 C -78 -134 -62 -114 -58 -94 C -84 -86 -84 -56 -68 -46 C -74 -36 -84 -30 -102 -31.5"
)[0]

const mantle_center = point(6, -172)

pub fn draw_head(hub: Point, is_flipped: Bool = false) -> List<Mark> {
  outline = stroked(:line, 5.5, [left_side, right_side])
  marks = [skin()] + mantle_shading() + freckles() + creases() + [outline] + eye(-1.0) + eye(1.0)
  marks.map(mark => mark.faced(is_flipped).moved(hub))
}

// The paper under the head, which keeps the waves from running into it.
pub fn head_rim(hub: Point, is_flipped: Bool) -> Mark {
  stroked(:paper, 16, [left_side, right_side]).faced(is_flipped).moved(hub)
}

fn skin() -> Mark {
  web = List.filled_by(
    33,
    step => toward(-0.3 + (pi + 0.6) * F64(step) / 32.0) * (hub_radius + 3.0),
  )
  filled(:skin, [right_side + web + left_side.reversed()])
}

// The light comes from the upper left, so the mantle has a crescent of shade down its right side.
fn mantle_shading() -> List<Mark> {
  edge = resampled(path("M 4 -254 C 72 -262 110 -214 107 -168 C 105 -132 80 -110 62 -92")[0], 6.5)
  var inner = List<Point>(), hatching = List<Line>()
  for at, spot in edge {
    fullness = (pi * F64(at + 1) / F64(edge.size + 3)).sin()
    inward = (mantle_center - spot).unit()
    inner.push(spot + inward * (17.0 * fullness))
    length = fullness * if at % 2 == 0 { 52.0 } else { 36.0 }
    hatching.push(flick(spot, spot + inward.turned(-0.45) * length, 3.8, bow: -0.12))
  }

  [
    filled(:shade, [edge + inner.reversed()]),
    filled(:line, hatching),
    filled(:belly, path("M -60 -160 C -62 -204 -30 -236 10 -239 C -24 -226 -50 -198 -60 -160")),
  ]
}

// They're set out like a sunflower's seeds, and shrink away from the crown.
fn freckles() -> List<Mark> {
  spots = List.filled_by(26, at => {
    center = point(8, -180) + toward(2.4 * F64(at)) * (10.0 * F64(at + 1).sqrt())
    circle(center, (6.4 - 0.17 * F64(at)) * (0.85 + 0.2 * (1.7 * F64(at)).sin()))
  })

  [filled(:shade, spots)]
}

// The line between two arms carries on up the web, and fades out.
fn creases() -> List<Mark> {
  var shadows = List<Line>(), lines = List<Line>()
  for number in 1..arm_count {
    outward = toward((heading_of(number - 1) + heading_of(number)) / 2.0)
    (from, to) = (outward * (hub_radius + 5.0), point(outward.x * 36.0, outward.y * 44.0 - 16.0))
    shadows.push(flick(from, to, 17, bow: -0.09 * outward.x))
    lines.push(flick(from, to, 7, bow: -0.09 * outward.x))
  }

  for side in [-1.0, 1.0] {
    shadows.push(flick(point(104.0 * side, -27), point(66.0 * side, -36), 9, bow: -0.1 * side))
  }

  [filled(:shade, shadows), filled(:line, lines)]
}

// `side` is -1 for the left eye, and 1 for the right.
fn eye(side: F64) -> List<Mark> {
  center = point(50.0 * side, -66)
  along = toward(-0.16 * side)
  ball = ellipse(center, along * 20.0, along.right() * 18.0)
  lid = path("M -22 -2 C -20 -28 20 -30 22 -8 C 8 -13 -8 -11 -22 -2")[0]
  folds = path("M -30 -8 C -30 -30 -12 -40 8 -34 M -22 18 C -12 29 4 30 16 23")
  on_face = [lid] + folds
  placed = on_face.map(line => line.map(spot => center + point(spot.x * side, spot.y)))
  [
    filled(:brass, [ball]),
    stroked(:line, 4.5, [ball]),
    stroked(:line, 9, [[center - along * 9.0 + point(0, 2), center + along * 9.0 + point(0, 2)]]),
    filled(:paper, [circle(center + point(-6, 0), 2.6)]),
    filled(:shade, placed[..1]),
    stroked(:line, 3.5, placed[..1]),
    stroked(:line, 2.6, placed[1..]),
  ]
}
