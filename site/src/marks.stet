// A picture is a list of marks, which are painted in order. It's plain data, so the canvas, the
// downloads and the tests all see the same thing.
import ./inks { Tone }
import ./paths { Line }

// A pen of some width follows the lines. Without one, the shapes that they enclose are filled.
pub data Mark { tone: Tone, lines: List<Line>, pen: F64? = none }

pub fn filled(tone: Tone, take lines: List<Line>) -> Mark { Mark { tone, lines } }

pub fn stroked(tone: Tone, pen: F64, take lines: List<Line>) -> Mark { Mark { tone, lines, pen } }
