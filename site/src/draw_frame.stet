// Draws the water, and the rope border round it.
import ./geometry { Point, point, sheet_size }
import ./inks { Water }
import ./marks { Mark, filled, stroked }
import ./paths { Line, depth_in, ellipse, length_of, resampled }

const twist_spacing = 15.0
const rope_offset = 14.0
const wave_spacing = 11.0

pub fn draw_frame(outline: Line, water: Water) -> List<Mark> {
  // The border is painted first, and the water then hides the half of it that's inside the outline.
  var marks: List<Mark> = [
    stroked(:line, 72, [outline]),
    stroked(:paper, 64, [outline]),
    stroked(:line, 54, [outline]),
    filled(:brass, rope(outline)),
    filled(water.tone(), [outline]),
  ]

  match water {
    :clear => {}
    :waves => marks.push(stroked(:line, 1.5, waves(outline)))
    :deep => marks.push(stroked(:paper, 0.7, waves(outline)))
  }

  marks + [stroked(:line, 5, [outline])]
}

// The twists are spaced so that a whole number of them go round.
fn rope(outline: Line) -> List<Line> {
  course = rope_course(outline)
  length = length_of(course)
  spots = resampled(course, length / (length / twist_spacing).round() + 1e-6)
  List.filled_by(spots.size, at => {
    slant = direction_round(spots, at).turned(0.8)
    ellipse(spots[at], slant * 13.5, slant.right() * 4.0)
  })
}

// The rope runs just outside the outline, and cuts across any notch that it wouldn't fit into.
fn rope_course(outline: Line) -> Line {
  spots = resampled(outline, 4.0)
  course = List
    .filled_by(spots.size, at => spots[at] - direction_round(spots, at).right() * rope_offset)
    .filter(spot => depth_in(outline, spot) < 1.0 - rope_offset)
  course + [course[0]]
}

fn direction_round(ring: [Point], at: Int) -> Point {
  (ring[(at + 1) % ring.size] - ring[(at + ring.size - 1) % ring.size]).unit()
}

fn waves(outline: Line) -> List<Line> {
  var lines = List<Line>()
  for row in 0..(sheet_size / wave_spacing).to_int_clamped() {
    wave = List.filled_by(126, step => {
      (x, y) = (8.0 * F64(step), wave_spacing * F64(row))
      point(x, y + 5.0 * (x / 27.0 + 1.6 * (y / 70.0).sin()).sin())
    })

    lines.append(parts_inside(outline, wave))
  }

  lines
}

fn parts_inside(outline: Line, line: [Point]) -> List<Line> {
  var parts = List<Line>(), before = depth_in(outline, line[0])
  for at in 1..line.size {
    depth = depth_in(outline, line[at])
    if (before > 0.0) != (depth > 0.0) {
      if depth > 0.0 { parts.push([]) }
      parts[parts.size - 1].push(
        line[at - 1] + (line[at] - line[at - 1]) * (before / (before - depth))
      )
    }

    if depth > 0.0 { parts[parts.size - 1].push(line[at]) }
    before = depth
  }

  parts
}
