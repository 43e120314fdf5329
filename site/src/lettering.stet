// Spells out a name, and sets it across a frame.
import unicode
import ./alphabet {
  Stroke, accent_strokes, horn, is_accent, is_in_alphabet, letter_height, plainer_letters,
  shoulder_of, strokes_of, telling_parts_of,
}
import ./frames { Frame }
import ./geometry { Area, Disc, Point, point, sheet_size }
import ./paths { Line, depth_in, resampled }

pub const most_letters = 12
const most_accents = 2

// The share of a letter's height that's protected, across its full width.
const middle_share = 0.44

// How far the rim round a letter stands out from it, at most.
pub const widest_rim = 11.0

const letter_gap = 11.0
const space_width = 26.0
const accent_gap = 3.0
const largest_scale = 1.5

// This leaves room for a letter's second accent between the name and the octopus.
const largest_scale_with_two_accents = 1.0

// The water that's left at each end of the name, for an arm to come round.
const end_room = 52.0

// One accent hangs no lower than this below a letter's center, and the room at the ends allows for
// it. A second one under it needs more.
const depth_with_one_accent = 80.0

pub type Accents = List<Char> where it.size <= most_accents
pub data Sign { character: Char, accents: Accents = [] }

// A letter that's drawn in a plainer form than it was typed in. Both are in capitals.
pub data StandIn { typed: Text, drawn: Text }

// `left_out` has the characters that the alphabet lacks, and `is_cut_short` says that there were
// more letters than fit.
pub data Spelling {
  signs: List<Sign>,
  stand_ins: List<StandIn>,
  left_out: Text,
  is_cut_short: Bool,
}

// A letter as it stands on the sheet. `solid` follows its strokes, and `bounds` leaves out accents.
// `telling_parts` are what tell it from another character, such as the foot of an E or an accent.
pub data Letter { shapes: List<Line>, solid: List<Disc>, bounds: Area, telling_parts: List<Area> }

// Whether any of the letter's ink, or of its rim, lies under the disc.
pub fn Letter.is_under(self, disc: Disc) -> Bool {
  @shapes.any(shape => depth_in(shape + [shape[0]], disc.center) > -(disc.radius + widest_rim))
}

// The protected middle of a letter that has these bounds.
pub fn middle_of(bounds: Area) -> Area {
  spare = (bounds.bottom - bounds.top) * (1.0 - middle_share) / 2.0
  Area { ..bounds, top: bounds.top + spare, bottom: bounds.bottom - spare }
}

pub fn spell(name: Str) -> Spelling {
  var signs = List<Sign>(), stand_ins = List<StandIn>(), left_out = ""
  for word in unicode.words(name) {
    var needs_space = not signs.is_empty()
    for typed in capitals_of(word) {
      (kept, lost) = signs_for(typed)
      for character in lost {
        if not left_out.contains("{character}") { left_out.push_char(character) }
      }

      if kept.is_empty() { continue }
      if needs_space { signs.push(Sign { character: ' ' }) }
      needs_space = false

      stand_in = StandIn { typed, drawn: written(kept) }
      is_plainer = lost.is_empty() and stand_in.drawn != typed
      if is_plainer and signs.size < most_letters and not stand_ins.has(stand_in) {
        stand_ins.push(stand_in)
      }

      signs.append(kept)
    }
  }

  is_cut_short = signs.size > most_letters
  signs.truncate(most_letters)
  Spelling { signs, stand_ins, left_out, is_cut_short }
}

// Each character of a word as a capital, together with the marks that follow it.
fn capitals_of(word: Str) -> List<Text> {
  var capitals = List<Text>()
  for typed in unicode.nfc(word).chars {
    // A mark keeps its case, since the capital of an iota below is a Greek letter.
    capital = if is_mark(typed) { "{typed}" } else { unicode.upper("{typed}") }
    for character in capital.chars {
      if capitals.is_empty() or not is_mark(character) { capitals.push("") }
      capitals[capitals.size - 1].push_char(character)
    }
  }

  capitals.map(capital => unicode.nfc(capital))
}

fn is_mark(character: Char) -> Bool { unicode.mark_category(character) is not none }

// What's drawn for one capital and its marks, and the characters that are left out. The marks are
// taken in Unicode's order, so it doesn't matter how they were typed.
fn signs_for(typed: Str) -> (List<Sign>, List<Char>) {
  parts = unicode.nfd(typed).chars.list()
  (character, marks) = (parts[0], parts[1..])
  var signs = (plainer_letters(character) else [character]).map(it => Sign { character: it })
  if not signs.all(sign => is_in_alphabet(sign.character)) { return ([], typed.chars.list()) }
  if not unicode.is_letter(character) { return (signs, marks) }

  var accents = marks.filter(is_accent)
  accents.truncate(most_accents)
  signs[signs.size - 1].accents = accents
  (signs, [])
}

fn written(signs: [Sign]) -> Text {
  characters = signs.flat_map(sign => [sign.character] + sign.accents)
  unicode.nfc(characters.map(character => "{character}").join(""))
}

// Sets the name as large as will fit. A long one is narrowed as well as shrunk, to keep it bold.
pub fn set_name(name: Str, frame: Frame) -> List<Letter> {
  signs = spell(name).signs
  (glyphs, width) = in_a_row(signs)
  if glyphs.is_empty() { return [] }
  has_two_accents = signs.any(sign => sign.accents.size > 1)
  largest = if has_two_accents { largest_scale_with_two_accents } else { largest_scale }
  across = min(largest, room_for_name(frame, glyphs) / width)
  scale = point(across, min(largest, min(across * 1.5, 0.3 + 0.85 * across)))
  glyphs.map(glyph => {
    x = (glyph.center - width / 2.0) * scale.x
    drop = frame.sag / (330.0 * 330.0)
    center = point(sheet_size / 2.0 + x, frame.name_y - drop * x * x)
    placed(glyph, center, scale, (-2.0 * drop * x).atan())
  })
}

// A letter's strokes are measured from its own center, and `center` is its place in the row.
data Glyph { strokes: List<Stroke>, telling_parts: List<List<Point>>, half_width: F64, center: F64 }

// Returns the glyphs, and the width of the whole row.
fn in_a_row(signs: [Sign]) -> (List<Glyph>, F64) {
  var glyphs = List<Glyph>(), x = 0.0, width = 0.0
  for sign in signs {
    if sign.character == ' ' {
      x = width + letter_gap + space_width
      continue
    }

    body = strokes_of(sign.character)
    edges = body.flat_map(stroke => stroke.shape.map(spot => spot.x))
    (left, right) = (edges.min() else 0.0, edges.max() else 0.0)
    to_center = point(-(left + right) / 2.0, -letter_height / 2.0)
    accents = stacked(sign.accents, body).map(stroke => moved(stroke, point(0, to_center.y)))
    parts = telling_parts_of(sign.character, body).map(part => part.map(spot => spot + to_center))
    glyphs.push(Glyph {
      strokes: body.map(stroke => moved(stroke, to_center)) + accents,
      telling_parts: parts + accents.map(stroke => stroke.shape),
      half_width: (right - left) / 2.0,
      center: x + (right - left) / 2.0,
    })

    width = x + right - left

    // A horn sticks out to the right, so the next letter makes way for it.
    if sign.accents.has(horn) {
      width = max(width, x + (right - left) / 2.0 + extent(accents).right)
    }

    x = width + letter_gap
  }

  (glyphs, width)
}

// An accent that would land on an earlier one goes past it, away from the letter.
fn stacked(accents: [Char], body: [Stroke]) -> List<Stroke> {
  var strokes = List<Stroke>()
  for accent in accents {
    own = placed_over(body, accent)
    lift = if strokes.is_empty() { 0.0 } else { lift_to_clear(extent(own), extent(strokes)) }
    strokes.append(own.map(stroke => moved(stroke, point(0, -lift))))
  }

  strokes
}

// An accent's strokes, measured across from the center of its letter.
fn placed_over(body: [Stroke], accent: Char) -> List<Stroke> {
  if accent != horn { return accent_strokes(accent) }
  shoulder = shoulder_of(body) - point(extent(body).center().x, 0)
  accent_strokes(accent).map(stroke => moved(stroke, shoulder))
}

// It's negative for an accent that hangs below its letter.
fn lift_to_clear(accent: Area, earlier: Area) -> F64 {
  if not earlier.grown(accent_gap).overlaps(accent) { return 0.0 }
  if accent.bottom > letter_height { return accent.top - earlier.bottom - accent_gap }
  accent.bottom - earlier.top + accent_gap
}

fn extent(strokes: [Stroke]) -> Area {
  Area.enclosing(strokes.flat_map(stroke => copy stroke.shape))
}

fn moved(stroke: Stroke, step: Point) -> Stroke {
  Stroke {
    spine: stroke.spine.map(spot => spot + step),
    shape: stroke.shape.map(spot => spot + step),
  }
}

// The width of the frame at the foot of the name, less the room at each end.
fn room_for_name(frame: Frame, glyphs: [Glyph]) -> F64 {
  outline = frame.outline()
  depth = extent(glyphs.flat_map(glyph => copy glyph.strokes)).bottom
  foot = frame.name_y - frame.sag + 55.0 + max(0.0, depth - depth_with_one_accent)
  var half = 0.0
  while depth_in(outline, point(sheet_size / 2.0 + half, foot)) > end_room { half += 4.0 }
  2.0 * half
}

fn placed(glyph: Glyph, center: Point, scale: Point, tilt: F64) -> Letter {
  (half_width, half_height) = (glyph.half_width * scale.x, letter_height / 2.0 * scale.y)
  spines =
    glyph.strokes.map(stroke => stroke.spine.map(spot => on_sheet(spot, center, scale, tilt)))
  Letter {
    shapes: glyph.strokes.map(
      stroke => stroke.shape.map(spot => on_sheet(spot, center, scale, tilt))
    ),
    solid: spines.flat_map(spine => resampled(spine, 9.0)
      .map(spot => Disc { center: spot, radius: 8.0 + 11.0 * scale.x })),
    bounds: Area.around(center, half_width, half_height),
    telling_parts: glyph.telling_parts.map(
      part => Area.enclosing(part.map(spot => on_sheet(spot, center, scale, tilt)))
    ),
  }
}

fn on_sheet(spot: Point, center: Point, scale: Point, tilt: F64) -> Point {
  center + point(spot.x * scale.x, spot.y * scale.y).turned(tilt)
}
