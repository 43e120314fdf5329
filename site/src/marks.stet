// A picture is a list of marks, which are painted in order. It's plain data, so the canvas, the
// downloads and the tests all see the same thing.
import ./geometry { Point }
import ./inks { Tone }
import ./paths { Line }

// A pen of some width follows the lines. Without one, the shapes that they enclose are filled.
pub data Mark { tone: Tone, lines: List<Line>, pen: F64? = none }

pub fn filled(tone: Tone, take lines: List<Line>) -> Mark { Mark { tone, lines } }

pub fn stroked(tone: Tone, pen: F64, take lines: List<Line>) -> Mark { Mark { tone, lines, pen } }

pub fn Mark.moved(self, step: Point) -> Mark {
  Mark { tone: @tone, lines: @lines.map(line => line.map(spot => spot + step)), pen: @pen }
}

pub fn Mark.faced(self, is_flipped: Bool) -> Mark {
  Mark {
    tone: @tone,
    lines: @lines.map(line => line.map(spot => spot.faced(is_flipped))),
    pen: @pen,
  }
}

// The shape of a quick stroke, which starts at its full width and lifts off to a point. It bends to
// its right by `bow`, as a share of its length.
pub fn flick(from: Point, to: Point, width: F64, bow: F64 = 0.0) -> Line {
  step = to - from
  side = step.right().unit() * (width / 2.0)
  pieces = (step.length() / 7.0).to_int_clamped(3, 10)
  var left = List<Point>(), right = List<Point>()
  for piece in 0..pieces {
    t = F64(piece) / F64(pieces)
    spine = from + step * t + step.right() * (4.0 * bow * t * (1.0 - t))
    fullness = (1.0 - t) * (1.0 + 0.5 * t)
    left.push(spine - side * fullness)
    right.push(spine + side * fullness)
  }

  left + [to] + right.reversed()
}
