// The page's own capitals, so that a design is the same on every device and the arms know where
// each stroke is. A letter is a skeleton, 100 units tall, that's fleshed out as if by a broad pen.
import ./geometry { Area, Point, point }
import ./paths { Line, circle, depth_in, direction_at, length_of, path, resampled }

pub const letter_height = 100.0

// Half the width of the thickest stroke, and of the thinnest.
const thick = 12.0
const thin = 5.0

// The end of a stroke swells into a serif over this distance.
const serif_length = 17.0

// A stroke that's shorter than this is a dot.
const dot_length = 2.0

// A horn joins its letter no farther than this from the top.
const shoulder_height = 22.0

// Each character has broad strokes, which are thickest where they're upright, and then hairlines.
table skeleton(character: Char) -> (Str, Str)? {
  'A'         => ("M 33 0 L 66 100", "M 27 0 L -4 100 M 7 67 L 54 67")
  'B'         => ("M 0 0 L 0 100 M 0 5 L 20 5 C 50 5 50 47 20 47 L 0 47 M 20 47 C 57 47 57 95 22 95 L 0 95", "")
  'C'         => ("M 63 22 C 57 9 47 4 35 4 C -11 4 -11 96 35 96 C 47 96 57 91 64 77", "")
  'D'         => ("M 0 0 L 0 100 M 0 5 L 20 5 C 68 5 68 95 20 95 L 0 95", "")
  'E'         => ("M 0 0 L 0 100 M 0 5 L 54 5 M 0 49 L 42 49 M 0 95 L 56 95", "")
  'F'         => ("M 0 0 L 0 100 M 0 5 L 54 5 M 0 51 L 42 51", "")
  'G'         => ("M 63 21 C 57 9 47 4 35 4 C -11 4 -11 96 34 96 C 44 96 52 93 58 88 M 58 54 L 58 98", "")
  'H'         => ("M 0 0 L 0 100 M 54 0 L 54 100 M 0 49 L 54 49", "")
  'I'         => ("M 0 0 L 0 100", "")
  'J'         => ("M 34 0 L 34 68 C 34 102 4 102 -4 82", "")
  'K'         => ("M 0 0 L 0 100 M 24 42 L 62 100", "M 60 0 L 3 63")
  'L'         => ("M 0 0 L 0 100 M 0 95 L 54 95", "")
  'M'         => ("M 6 0 L 38 94 M 78 0 L 78 100", "M 0 0 L 0 100 M 44 94 L 73 0")
  'N'         => ("M 5 0 L 55 100", "M 0 0 L 0 100 M 62 0 L 62 100")
  'O'         => ("M 32 4 C 75 4 75 96 32 96 C -11 96 -11 4 32 4", "")
  'P'         => ("M 0 0 L 0 100 M 0 5 L 20 5 C 56 5 56 57 20 57 L 0 57", "")
  'Q'         => ("M 32 4 C 75 4 75 96 32 96 C -11 96 -11 4 32 4 M 32 96 C 42 100 52 114 72 110", "")
  'R'         => ("M 0 0 L 0 100 M 0 5 L 20 5 C 54 5 54 52 20 52 L 0 52 M 26 52 L 58 100", "")
  'S'         => ("M 50 21 C 45 9 36 4 25 4 C 0 4 -6 36 24 48 C 58 61 50 96 23 96 C 11 96 1 90 -5 77", "")
  'T'         => ("M -4 5 L 72 5 M 34 3 L 34 100", "")
  'U'         => ("M 0 0 L 0 64 C 0 88 12 96 31 96", "M 56 0 L 56 64 C 56 88 44 96 29 96")
  'V'         => ("M 0 0 L 33 100", "M 70 0 L 39 100")
  'W'         => ("M 0 0 L 23 100 M 50 2 L 73 100", "M 29 100 L 48 10 M 102 0 L 79 100")
  'X'         => ("M 2 0 L 60 100", "M 62 0 L 0 100")
  'Y'         => ("M 0 0 L 31 56 M 32 52 L 32 100", "M 68 0 L 36 57")
  'Z'         => ("M 50 2 L 8 98", "M 0 5 L 54 5 M 4 95 L 62 95")
  'Æ'         => ("M 48 0 L 48 100 M 48 5 L 100 5 M 48 49 L 88 49 M 48 95 L 102 95", "M 41 0 L -4 100 M 12 67 L 48 67")
  'Ø'         => ("M 32 4 C 75 4 75 96 32 96 C -11 96 -11 4 32 4", "M 66 -2 L -2 102")
  'Ł'         => ("M 0 0 L 0 100 M 0 95 L 54 95", "M -20 62 L 32 36")
  'Đ' or 'Ð'  => ("M 0 0 L 0 100 M 0 5 L 20 5 C 68 5 68 95 20 95 L 0 95", "M -26 49 L 29 49")
  '0'         => ("M 24 4 C 56 4 56 96 24 96 C -8 96 -8 4 24 4", "")
  '1'         => ("M 24 0 L 24 100", "M -4 24 L 22 6")
  '2'         => ("M -2 24 C 6 -6 48 0 44 32 C 42 54 10 70 4 96", "M 0 95 L 58 95")
  '3'         => ("M -2 18 C 14 -8 62 12 36 40 C 32 44 26 47 16 47 M 20 47 C 58 47 52 96 22 96 C 10 96 2 91 -4 81", "")
  '4'         => ("M 42 0 L 42 100", "M 35 0 L -4 72 M -6 69 L 66 69")
  '5'         => ("M 4 48 C 50 24 64 96 22 96 C 10 96 2 91 -4 81", "M 8 2 L 3 51 M 6 5 L 52 5")
  '6'         => ("M 46 6 C 16 0 0 30 0 64 L 0 68 M 0 62 C 0 107 48 105 48 68 C 48 36 10 36 2 58", "")
  '7'         => ("M 48 2 L 16 100", "M -6 5 L 52 5")
  '8'         => ("M 24 4 C 50 4 50 46 24 46 C -2 46 -2 4 24 4 M 24 46 C 56 46 56 96 24 96 C -8 96 -8 46 24 46", "")
  '9'         => ("M 2 94 C 32 100 48 70 48 36 L 48 32 M 48 38 C 48 -7 0 -5 0 32 C 0 64 38 64 46 42", "")
  '&'         => ("M 72 98 C 50 84 14 44 14 22 C 14 -2 46 -2 46 20 C 46 44 0 46 0 74 C 0 104 56 106 70 48", "")
  '-'         => ("", "M 0 54 L 34 54")
  '+'         => ("", "M 0 52 L 52 52 M 26 26 L 26 78")
  '.'         => ("", "M 0 92 L 0 93")
  '\'' or '’' => ("", "M 4 0 C 6 12 4 22 -2 30")
  '!'         => ("M 0 0 L 0 68", "M 0 92 L 0 93")
  else        => none
}

// The letters that have no drawing of their own, and the ones that are drawn in their place.
pub table plainer_letters(character: Char) -> List<Char>? {
  'Œ'  => ['O', 'E']
  'Þ'  => ['T', 'H']
  'Ħ'  => ['H']
  'Ŧ'  => ['T']
  'Ɓ'  => ['B']
  'Ɗ'  => ['D']
  'Ƙ'  => ['K']
  'Ƴ'  => ['Y']
  'Ŀ'  => ['L']
  else => none
}

pub const horn = '\u{31B}'

// The accents, as Unicode writes them apart from their letters. Each is centered on x = 0, apart
// from the horn, which is measured from the letter's shoulder.
table accent_skeleton(accent: Char) -> Str? {
  '\u{300}' => "M -12 -28 L 8 -12"
  '\u{301}' => "M 12 -28 L -8 -12"
  '\u{302}' => "M -16 -11 L 0 -26 M 0 -26 L 16 -11"
  '\u{303}' => "M -20 -14 C -8 -34 8 -4 20 -24"
  '\u{304}' => "M -18 -17 L 18 -17"
  '\u{306}' => "M -15 -28 C -10 -10 10 -10 15 -28"
  '\u{307}' => "M 0 -18 L 0 -17"
  '\u{308}' => "M -13 -18 L -13 -17 M 13 -18 L 13 -17"
  '\u{309}' => "M -12 -24 C -7 -30 14 -30 13 -22 C 12 -16 2 -17 -1 -7"
  '\u{30A}' => "O 0 -18 10"
  '\u{30B}' => "M 0 -28 L -12 -12 M 20 -28 L 8 -12"
  '\u{30C}' => "M -16 -27 L 0 -12 M 0 -12 L 16 -27"
  '\u{31B}' => "M -3 0 C 19 1 30 -10 22 -32"
  '\u{323}' => "M 0 119 L 0 120"
  '\u{326}' => "M 3 108 L -3 126"
  '\u{327}' => "M 0 98 C 18 108 12 124 -8 122"
  '\u{328}' => "M 22 98 C 6 110 12 126 30 120"
  else      => none
}

// Where to find the parts that tell a character from another, besides its middle. README.md lists
// them in words.
table telling_places(character: Char) -> List<Area> {
  'E' or 'L' or 'Ł'        => [foot(from: 14)]
  'Æ'                      => [foot(from: 62)]
  'Z'                      => [foot(from: 26), head(to: 34)]
  '2'                      => [foot(from: 22)]
  'Q'                      => [foot(from: 28), head(from: 16, to: 48)]
  'J'                      => [foot(to: 24, height: 28)]
  'B'                      => [foot(from: 14, height: 28)]
  'R'                      => [foot(from: 24, height: 28)]
  'U'                      => [foot(from: 12, to: 48)]
  'T' or '5' or '7'        => [head()]
  '1'                      => [head(to: 10, height: 40)]
  'C' or 'G' or 'S'        => [head(from: 20, height: 28)]
  'D'                      => [head(to: 40)]
  'Đ' or 'Ð'               => [head(to: 40), bar]
  'O'                      => [head(from: 16, to: 48)]
  '0'                      => [head(from: 12, to: 36)]
  '&' or '-' or '+' or '!' => [whole]
  '.' or '\'' or '’'       => [whole]
  else                     => []
}

// No character's ink strays outside this.
const whole = Area { left: -30, top: -30, right: 130, bottom: 130 }

// The bar through the stem of a Đ.
const bar = Area { left: whole.left, top: 38, right: 32, bottom: 60 }

fn head(from: F64 = whole.left, to: F64 = whole.right, height: F64 = 16.0) -> Area {
  Area { left: from, top: whole.top, right: to, bottom: height }
}

fn foot(from: F64 = whole.left, to: F64 = whole.right, height: F64 = 16.0) -> Area {
  Area { left: from, top: letter_height - height, right: to, bottom: whole.bottom }
}

pub fn is_in_alphabet(character: Char) -> Bool { skeleton(character) is not none }
pub fn is_accent(character: Char) -> Bool { accent_skeleton(character) is not none }

// A stroke's center line, and the shape that the pen leaves along it.
pub data Stroke { spine: Line, shape: Line }

pub fn strokes_of(character: Char) -> List<Stroke> {
  (broad, hairlines) = skeleton(character) else return []
  spines = path(broad) + path(hairlines)
  broad_count = path(broad).size
  List.filled_by(spines.size, at => {
    others = spines[..at] + spines[at + 1..]
    fleshed(spines[at], if at < broad_count { thick } else { thin + 0.5 }, others)
  })
}

pub fn accent_strokes(accent: Char) -> List<Stroke> {
  spines = path(accent_skeleton(accent) else "")
  spines.map(spine => fleshed(spine, thin, spines))
}

// The spot on a letter's edge, high on its right side, that a horn grows from.
pub fn shoulder_of(strokes: [Stroke]) -> Point {
  edges = strokes.flat_map(stroke => stroke.shape.filter(spot => spot.y < shoulder_height))
  edges.max_by(spot => spot.x + spot.y) else panic("a letter has no top")
}

// Picks out, from a character's strokes, the edge of each part that tells it from another.
pub fn telling_parts_of(character: Char, strokes: [Stroke]) -> List<List<Point>> {
  edges = strokes.flat_map(stroke => stroke.shape)
  telling_places(character).map(place => edges.filter(spot => place.has(spot)))
}

fn fleshed(bones: Line, weight: F64, others: [Line]) -> Stroke {
  length = length_of(bones)
  if length < dot_length { return Stroke { shape: circle(bones[0], 8.0), spine: bones } }
  spine = resampled(bones, length / (length / 3.0).ceil() - 1e-9)
  last = spine.size - 1
  is_ring = spine[0].distance(spine[last]) < 1.0
  starts_with_serif = not is_ring and has_serif(spine, 0, others)
  ends_with_serif = not is_ring and has_serif(spine, last, others)

  var left = List<Point>(), right = List<Point>()
  for at, spot in spine {
    along = if is_ring and (at == 0 or at == last) {
      (spine[1] - spine[last - 1]).unit()
    } else {
      direction_at(spine, at)
    }

    serif = max(
      swell(starts_with_serif, spot.distance(spine[0])),
      swell(ends_with_serif, spot.distance(spine[last])),
    )
    side = nib(along, weight, serif, bones.size == 2)
    left.push(spot - side)
    right.push(spot + side)
  }

  Stroke { shape: left + right.reversed(), spine }
}

// An end that runs into another stroke has no serif, unless it's an upright's head or foot.
fn has_serif(spine: [Point], end: Int, others: [Line]) -> Bool {
  spot = spine[end]
  is_head_or_foot = direction_at(spine, end).x.abs() < 0.01 and (spot.y < 1.0 or spot.y > 99.0)
  is_head_or_foot or others.all(other => depth_in(other, spot).abs() > 7.5)
}

// Rises from 0 to 1 toward an end that has a serif.
fn swell(has_serif: Bool, from_end: F64) -> F64 {
  if not has_serif { return 0.0 }
  (1.0 - (from_end - 2.0) / serif_length).clamp(0.0, 1.0).pow(2.6)
}

// The step from a stroke's spine to its edge.
fn nib(along: Point, weight: F64, serif: F64, is_straight: Bool) -> Point {
  steepness = along.y.abs()

  // A straight upright or diagonal is cut off level, so that it stands on the line.
  if is_straight and steepness > 0.7 {
    return point(-along.y.sign() * (weight / steepness.sqrt() + 9.0 * serif), 0)
  }

  is_upright = steepness > 0.999
  along.right()
    * (thin + (weight - thin) * steepness.pow(1.8) + serif * if is_upright { 9.0 } else { 4.0 })
}
