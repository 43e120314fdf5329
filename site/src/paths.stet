// Lines that are made of points. The frames, letters and objects are all written as these.
import math { tau }
import ./geometry { Point, point, toward }

pub type Line = List<Point>

// Reads the M, L and C commands of an SVG path, with a space between all words, and "O x y r" for
// a circle. The paths are all in the source, so a mistake in one is a bug.
pub fn path(source: Str) -> List<Line> {
  words = source.words().list()
  var lines = List<Line>(), at = 0
  while at < words.size {
    rest = words[at + 1..]
    count = rest.find_where(word => word.to_float() is none) else rest.size
    numbers = rest[..count].filter_map(word => word.to_float())
    match words[at] {
      "O" => lines.push(circle(point(numbers[0], numbers[1]), numbers[2]))
      "M" => lines.push(paired(numbers))
      "L" => lines[lines.size - 1].append(paired(numbers))
      "C" => for controls in paired(numbers).chunks(3) {
        add_curve(edit lines[lines.size - 1], controls)
      }
      else => panic("a path has an unknown command")
    }

    at += 1 + numbers.size
  }

  lines
}

fn paired(numbers: [F64]) -> Line {
  List.filled_by(numbers.size / 2, at => point(numbers[2 * at], numbers[2 * at + 1]))
}

fn add_curve(edit line: Line, controls: [Point]) {
  start = line[line.size - 1]
  steps = (1.3 * start.distance(controls[2]).sqrt()).to_int_clamped(24, 40)
  for step in 1..=steps {
    t = F64(step) / F64(steps)
    u = 1.0 - t
    line.push(
      start * (u * u * u)
        + controls[0] * (3.0 * u * u * t)
        + controls[1] * (3.0 * u * t * t)
        + controls[2] * (t * t * t)
    )
  }
}

// An ellipse from two of its radii. It ends where it began.
pub fn ellipse(center: Point, along: Point, across: Point) -> Line {
  steps = (8.0 * along.length().sqrt()).to_int_clamped(12, 120)
  List.filled_by(steps + 1, step => {
    turn = toward(tau * F64(step) / F64(steps))
    center + along * turn.x + across * turn.y
  })
}

pub fn circle(center: Point, radius: F64) -> Line {
  ellipse(center, point(radius, 0), point(0, radius))
}

// Completes a shape from its right half, which runs from the top of the axis to the bottom.
pub fn mirrored(half: [Point], axis: F64 = 0.0) -> Line {
  half + half.reversed().map(spot => point(2.0 * axis - spot.x, spot.y))
}

pub fn length_of(line: [Point]) -> F64 {
  var length = 0.0
  for at in 1..line.size { length += line[at].distance(line[at - 1]) }
  length
}

// Points along the line that are `spacing` apart, beginning with its first.
pub fn resampled(line: [Point], spacing: F64) -> Line {
  var points: Line = [line[0]], ahead = spacing
  for at in 1..line.size {
    step = line[at] - line[at - 1]
    length = step.length()
    while ahead <= length {
      points.push(line[at - 1] + step * (ahead / length))
      ahead += spacing
    }

    ahead -= length
  }

  points
}

// The way that the line runs at one of its points, as a step of one unit.
pub fn direction_at(line: [Point], at: Int) -> Point {
  (line[min(at + 1, line.size - 1)] - line[max(at - 1, 0)]).unit()
}

// How far inside a closed outline a spot is. It's negative outside.
pub fn depth_in(outline: [Point], spot: Point) -> F64 {
  var nearest = F64.infinity(), is_inside = false
  for at in 1..outline.size {
    (from, to) = (outline[at - 1], outline[at])
    nearest = min(nearest, squared_distance(spot, from, to))
    if (from.y > spot.y) != (to.y > spot.y)
        and spot.x < from.x + (spot.y - from.y) / (to.y - from.y) * (to.x - from.x) {
      is_inside = not is_inside
    }
  }

  if is_inside { nearest.sqrt() } else { -nearest.sqrt() }
}

fn squared_distance(spot: Point, from: Point, to: Point) -> F64 {
  (edge_x, edge_y, x, y) = (to.x - from.x, to.y - from.y, spot.x - from.x, spot.y - from.y)
  along = ((x * edge_x + y * edge_y) / (edge_x * edge_x + edge_y * edge_y + 1e-9)).clamp(0.0, 1.0)
  (off_x, off_y) = (x - edge_x * along, y - edge_y * along)
  off_x * off_x + off_y * off_y
}
