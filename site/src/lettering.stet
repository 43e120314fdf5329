// Spells out a name, and sets it across a frame.
import unicode
import ./alphabet {
  Stroke, accent_strokes, horn, is_accent, is_in_alphabet, letter_height, plainer_letters,
  shoulder_of, strokes_of, telling_parts_of,
}
import ./body { hub_radius }
import ./frames { Frame }
import ./geometry { Area, Disc, Point, point, sheet_size }
import ./line_breaks { break_in, first_line_size, most_letters }
import ./paths { Line, depth_in, resampled }

pub const most_motto_letters = 24
const most_accents = 2

// The share of a letter's height that's protected, across its full width.
const middle_share = 0.44

// How far the rim round a letter stands out from it, at most.
pub const widest_rim = 11.0

const letter_gap = 11.0
const space_width = 26.0

// Smaller letters need more than that, or their words run together.
pub const wide_space_width = 56.0

const accent_gap = 3.0
const largest_scale = 1.5

// This leaves room for a letter's second accent between the name and the octopus.
const largest_scale_with_two_accents = 1.0

const largest_scale_on_two_lines = 1.0

// The water between the ink of two lines, which has room for both their rims.
const line_gap = 26.0

// Two lines leave this much water under the web, and are centered no lower than this on the sheet,
// so that an arm can hook them from above or below.
const web_room = 60.0
const lowest_middle = 695.0

// A name that makes room keeps its rim this far from the frame, and from a ribbon and the web.
const frame_room = 29.0
const taken_room = 8.0

// The water that's left at each end of the name, for an arm to come round.
const end_room = 52.0

// One accent hangs no lower than this below a letter's center, and the room at the ends allows for
// it. A second one under it needs more.
const depth_with_one_accent = 80.0

pub type Accents = List<Char> where it.size <= most_accents
pub data Sign { character: Char, accents: Accents = [] }

// A letter that's drawn in a plainer form than it was typed in. Both are in capitals.
pub data StandIn { typed: Text, drawn: Text }

// `left_out` has the characters that the alphabet lacks, and `is_cut_short` says that there were
// more letters than fit. A second line comes after the space or the hyphen at `break_at`.
pub data Spelling {
  signs: List<Sign>,
  break_at: Int?,
  stand_ins: List<StandIn>,
  left_out: Text,
  is_cut_short: Bool,
}

pub fn Spelling.lines(self) -> List<List<Sign>> {
  at = @break_at else return [@signs]
  [@signs[..first_line_size(@signs.map(sign => sign.character), at)], @signs[at + 1..]]
}

// A letter as it stands on the sheet. `solid` follows its strokes, and `bounds` leaves out accents.
// `telling_parts` are what tell it from another character, such as the foot of an E or an accent.
// No arm may cover those, or its `middle`.
pub data Letter {
  shapes: List<Line>,
  solid: List<Disc>,
  bounds: Area,
  middle: Area,
  telling_parts: List<Area>,
}

// Whether any of the letter's ink, or of its rim, lies under the disc.
pub fn Letter.is_under(self, disc: Disc) -> Bool {
  @shapes.any(shape => depth_in(shape + [shape[0]], disc.center) > -(disc.radius + widest_rim))
}

pub fn Letter.is_inked_at(self, spot: Point) -> Bool {
  @shapes.any(shape => depth_in(shape + [shape[0]], spot) > 0.0)
}

// The box round a letter's ink, its marks and its rim.
pub fn Letter.box(self) -> Area {
  Area.enclosing(@shapes.flat_map(shape => copy shape)).grown(widest_rim)
}

// The protected middle of a letter that has these bounds.
fn middle_of(bounds: Area) -> Area {
  spare = (bounds.bottom - bounds.top) * (1.0 - middle_share) / 2.0
  Area { ..bounds, top: bounds.top + spare, bottom: bounds.bottom - spare }
}

pub fn spell(name: Str) -> Spelling {
  whole = spell_whole(name)
  break_at = break_in(whole.signs.map(sign => sign.character))
  last_line_start = break_at.map(at => at + 1) else 0
  whole.cut_after(last_line_start + most_letters, break_at: break_at)
}

pub fn spell_motto(motto: Str) -> Spelling { spell_whole(motto).cut_after(most_motto_letters) }

// A spelling before any of it is cut off. Each stand-in has the place where it first comes.
data WholeSpelling { signs: List<Sign>, stand_ins: List<(Int, StandIn)>, left_out: Text }

fn WholeSpelling.cut_after(self, places: Int, break_at: Int? = none) -> Spelling {
  Spelling {
    signs: @signs[..min(places, @signs.size)],
    break_at,
    stand_ins: @stand_ins.filter(it => it.0 < places).map(it => copy it.1),
    left_out: @left_out,
    is_cut_short: @signs.size > places,
  }
}

fn spell_whole(text: Str) -> WholeSpelling {
  var signs = List<Sign>(), stand_ins = List<(Int, StandIn)>(), left_out = ""
  for word in unicode.words(text) {
    var needs_space = not signs.is_empty()
    for typed in capitals_of(word) {
      (kept, lost) = signs_for(typed)
      for character in lost {
        if not left_out.contains("{character}") { left_out.push_char(character) }
      }

      if kept.is_empty() { continue }
      if needs_space { signs.push(Sign { character: ' ' }) }
      needs_space = false

      stand_in = StandIn { typed, drawn: written(kept) }
      is_plainer = lost.is_empty() and stand_in.drawn != typed
      if is_plainer and not stand_ins.any(it => it.1 == stand_in) {
        stand_ins.push((signs.size, stand_in))
      }

      signs.append(kept)
    }
  }

  WholeSpelling { signs, stand_ins, left_out }
}

// Each character of a word as a capital, together with the marks that follow it.
fn capitals_of(word: Str) -> List<Text> {
  var capitals = List<Text>()
  for typed in unicode.nfc(word).chars {
    // A mark keeps its case, since the capital of an iota below is a Greek letter.
    capital = if is_mark(typed) { "{typed}" } else { unicode.upper("{typed}") }
    for character in capital.chars {
      if capitals.is_empty() or not is_mark(character) { capitals.push("") }
      capitals[capitals.size - 1].push_char(character)
    }
  }

  capitals.map(capital => unicode.nfc(capital))
}

fn is_mark(character: Char) -> Bool { unicode.mark_category(character) is not none }

// What's drawn for one capital and its marks, and the characters that are left out. The marks are
// taken in Unicode's order, so it doesn't matter how they were typed.
fn signs_for(typed: Str) -> (List<Sign>, List<Char>) {
  parts = unicode.nfd(typed).chars.list()
  (character, marks) = (parts[0], parts[1..])
  var signs = (plainer_letters(character) else [character]).map(it => Sign { character: it })
  if not signs.all(sign => is_in_alphabet(sign.character)) { return ([], typed.chars.list()) }
  if not unicode.is_letter(character) { return (signs, marks) }

  var accents = marks.filter(is_accent)
  accents.truncate(most_accents)
  signs[signs.size - 1].accents = accents
  (signs, [])
}

fn written(signs: [Sign]) -> Text {
  characters = signs.flat_map(sign => [sign.character] + sign.accents)
  unicode.nfc(characters.map(character => "{character}").join(""))
}

// Sets the name as large as will fit. Where there's a ribbon, the name keeps off the discs that are
// `taken`, and is `lowered` by as much as the head was.
pub fn set_name(name: Str, frame: Frame, taken: [Disc] = [], lowered: F64 = 0.0) -> List<Letter> {
  spelling = spell(name)
  if spelling.signs.is_empty() { return [] }
  space = if spelling.break_at is none { space_width } else { wide_space_width }
  rows = spelling.lines().map(line => in_a_row(line, space))
  largest = largest_scale_for(spelling)
  var across = largest
  for row in rows { across = min(across, room_for_name(frame, row) / row.width) }

  // One line in its usual place has already been fitted to the frame.
  is_in_frame = rows.size == 1 and lowered == 0.0
  outline = frame.outline()
  for _ in 0..100 {
    letters = set_rows(rows, frame, bold_scale(across, largest), lowered)
    fits = letters.map(letter => letter.box()).all(box => {
      (is_in_frame or box.corners().all(corner => depth_in(outline, corner) > frame_room))
        and taken.all(disc => box.distance(disc.center) > disc.radius + taken_room)
    })

    if fits { return letters }
    across *= 0.96
  }

  panic("the name fits at no size")
}

fn largest_scale_for(spelling: Spelling) -> F64 {
  if spelling.break_at is not none { return largest_scale_on_two_lines }
  has_two_accents = spelling.signs.any(sign => sign.accents.size > 1)
  if has_two_accents { largest_scale_with_two_accents } else { largest_scale }
}

// A long line is narrowed as well as shrunk, to keep it bold.
pub fn bold_scale(across: F64, largest: F64) -> Point {
  point(across, min(largest, min(across * 1.5, 0.3 + 0.85 * across)))
}

fn set_rows(rows: [Row], frame: Frame, scale: Point, lowered: F64) -> List<Letter> {
  drop = frame.sag / (330.0 * 330.0)
  var letters = List<Letter>()
  for at, level in levels_of(rows, frame, scale.y) {
    for glyph in rows[at].glyphs {
      x = (glyph.center - rows[at].width / 2.0) * scale.x
      center = point(sheet_size / 2.0 + x, level + lowered - drop * x * x)
      letters.push(placed(glyph, center, scale, (-2.0 * drop * x).atan()))
    }
  }

  letters
}

// How far down the sheet the middle of each row is. Two rows are as far apart as their marks need,
// and are centered about where one would be, unless that crowds the octopus.
fn levels_of(rows: [Row], frame: Frame, scale: F64) -> List<F64> {
  [upper, lower] = rows else return [frame.name_y]
  apart = (upper.descent + lower.ascent) * scale + line_gap
  height = apart + (upper.ascent + lower.descent) * scale
  top = max(min(frame.name_y, lowest_middle) - height / 2.0, frame.head_y + hub_radius + web_room)
  [top + upper.ascent * scale, top + upper.ascent * scale + apart]
}

// A letter's strokes are measured from its own center, and `center` is its place in the row.
pub data Glyph {
  strokes: List<Stroke>,
  telling_parts: List<List<Point>>,
  half_width: F64,
  center: F64,
}

// `ascent` and `descent` are how far the ink reaches above and below the middle, marks included.
pub data Row { glyphs: List<Glyph>, width: F64, ascent: F64, descent: F64 }

pub fn in_a_row(signs: [Sign], space: F64) -> Row {
  var glyphs = List<Glyph>(), x = 0.0, width = 0.0
  for sign in signs {
    if sign.character == ' ' {
      x = width + letter_gap + space
      continue
    }

    body = strokes_of(sign.character)
    edges = body.flat_map(stroke => stroke.shape.map(spot => spot.x))
    (left, right) = (edges.min() else 0.0, edges.max() else 0.0)
    to_center = point(-(left + right) / 2.0, -letter_height / 2.0)
    accents = stacked(sign.accents, body).map(stroke => moved(stroke, point(0, to_center.y)))
    parts = telling_parts_of(sign.character, body).map(part => part.map(spot => spot + to_center))
    glyphs.push(Glyph {
      strokes: body.map(stroke => moved(stroke, to_center)) + accents,
      telling_parts: parts + accents.map(stroke => stroke.shape),
      half_width: (right - left) / 2.0,
      center: x + (right - left) / 2.0,
    })

    width = x + right - left

    // A horn sticks out to the right, so the next letter makes way for it.
    if sign.accents.has(horn) {
      width = max(width, x + (right - left) / 2.0 + extent(accents).right)
    }

    x = width + letter_gap
  }

  ink = extent(glyphs.flat_map(glyph => copy glyph.strokes))
  half = letter_height / 2.0
  Row { glyphs, width, ascent: max(half, -ink.top), descent: max(half, ink.bottom) }
}

// An accent that would land on an earlier one goes past it, away from the letter.
fn stacked(accents: [Char], body: [Stroke]) -> List<Stroke> {
  var strokes = List<Stroke>()
  for accent in accents {
    own = placed_over(body, accent)
    lift = if strokes.is_empty() { 0.0 } else { lift_to_clear(extent(own), extent(strokes)) }
    strokes.append(own.map(stroke => moved(stroke, point(0, -lift))))
  }

  strokes
}

// An accent's strokes, measured across from the center of its letter.
fn placed_over(body: [Stroke], accent: Char) -> List<Stroke> {
  if accent != horn { return accent_strokes(accent) }
  shoulder = shoulder_of(body) - point(extent(body).center().x, 0)
  accent_strokes(accent).map(stroke => moved(stroke, shoulder))
}

// It's negative for an accent that hangs below its letter.
fn lift_to_clear(accent: Area, earlier: Area) -> F64 {
  if not earlier.grown(accent_gap).overlaps(accent) { return 0.0 }
  if accent.bottom > letter_height { return accent.top - earlier.bottom - accent_gap }
  accent.bottom - earlier.top + accent_gap
}

fn extent(strokes: [Stroke]) -> Area {
  Area.enclosing(strokes.flat_map(stroke => copy stroke.shape))
}

fn moved(stroke: Stroke, step: Point) -> Stroke {
  Stroke {
    spine: stroke.spine.map(spot => spot + step),
    shape: stroke.shape.map(spot => spot + step),
  }
}

// The width of the frame at the foot of the name, less the room at each end.
fn room_for_name(frame: Frame, row: Row) -> F64 {
  outline = frame.outline()
  foot = frame.name_y - frame.sag + 55.0 + max(0.0, row.descent - depth_with_one_accent)
  var half = 0.0
  while depth_in(outline, point(sheet_size / 2.0 + half, foot)) > end_room { half += 4.0 }
  2.0 * half
}

pub fn placed(glyph: Glyph, center: Point, scale: Point, tilt: F64) -> Letter {
  (half_width, half_height) = (glyph.half_width * scale.x, letter_height / 2.0 * scale.y)
  spines =
    glyph.strokes.map(stroke => stroke.spine.map(spot => on_sheet(spot, center, scale, tilt)))
  bounds = Area.around(center, half_width, half_height)
  Letter {
    shapes: glyph.strokes.map(
      stroke => stroke.shape.map(spot => on_sheet(spot, center, scale, tilt))
    ),
    solid: spines.flat_map(spine => resampled(spine, 9.0)
      .map(spot => Disc { center: spot, radius: 8.0 + 11.0 * scale.x })),
    bounds,
    middle: middle_of(bounds),
    telling_parts: glyph.telling_parts.map(
      part => Area.enclosing(part.map(spot => on_sheet(spot, center, scale, tilt)))
    ),
  }
}

fn on_sheet(spot: Point, center: Point, scale: Point, tilt: F64) -> Point {
  center + point(spot.x * scale.x, spot.y * scale.y).turned(tilt)
}
