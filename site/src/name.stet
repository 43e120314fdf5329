// Sets a name across a frame, on one line or two.
import ./body { hub_radius }
import ./frames { Frame }
import ./geometry { Disc, Point, point, sheet_size }
import ./lettering { Letter, Row, bold_scale, in_a_row, placed, space_width, wide_space_width }
import ./paths { depth_in }
import ./spelling { Spelling, spell }

const largest_scale = 1.5

// This leaves room for a letter's second accent between the name and the octopus.
const largest_scale_with_two_accents = 1.0

const largest_scale_on_two_lines = 1.0

// The water between the ink of two lines, which has room for both their rims.
const line_gap = 26.0

// Two lines leave this much water under the web, and are centered no lower than this on the sheet,
// so that an arm can hook them from above or below.
const web_room = 60.0
const lowest_middle = 695.0

// A name that makes room keeps its rim this far from the frame, and from a ribbon and the web.
const frame_room = 29.0
const taken_room = 8.0

// The water that's left at each end of the name, for an arm to come round.
const end_room = 52.0

// One accent hangs no lower than this below a letter's center, and the room at the ends allows for
// it. A second one under it needs more.
const depth_with_one_accent = 80.0

// Sets the name as large as will fit. Where there's a ribbon, the name keeps off the discs that are
// `taken`, and is `lowered` by as much as the head was.
pub fn set_name(name: Str, frame: Frame, taken: [Disc] = [], lowered: F64 = 0.0) -> List<Letter> {
  spelling = spell(name)
  if spelling.signs.is_empty() { return [] }
  space = if spelling.break_at is none { space_width } else { wide_space_width }
  rows = spelling.lines().map(line => in_a_row(line, space))
  largest = largest_scale_for(spelling)
  var across = largest
  for row in rows { across = min(across, room_for_name(frame, row) / row.width) }

  // One line in its usual place has already been fitted to the frame.
  is_in_frame = rows.size == 1 and lowered == 0.0
  outline = frame.outline()
  for _ in 0..100 {
    letters = set_rows(rows, frame, bold_scale(across, largest), lowered)
    fits = letters.map(letter => letter.box()).all(box => {
      (is_in_frame or box.corners().all(corner => depth_in(outline, corner) > frame_room))
        and taken.all(disc => box.distance(disc.center) > disc.radius + taken_room)
    })

    if fits { return letters }
    across *= 0.96
  }

  panic("the name fits at no size")
}

fn largest_scale_for(spelling: Spelling) -> F64 {
  if spelling.break_at is not none { return largest_scale_on_two_lines }
  has_two_accents = spelling.signs.any(sign => sign.accents.size > 1)
  if has_two_accents { largest_scale_with_two_accents } else { largest_scale }
}

fn set_rows(rows: [Row], frame: Frame, scale: Point, lowered: F64) -> List<Letter> {
  drop = frame.sag / (330.0 * 330.0)
  var letters = List<Letter>()
  for at, level in levels_of(rows, frame, scale.y) {
    for glyph in rows[at].glyphs {
      x = (glyph.center - rows[at].width / 2.0) * scale.x
      center = point(sheet_size / 2.0 + x, level + lowered - drop * x * x)
      letters.push(placed(glyph, center, scale, (-2.0 * drop * x).atan()))
    }
  }

  letters
}

// How far down the sheet the middle of each row is. Two rows are as far apart as their marks need,
// and are centered about where one would be, unless that crowds the octopus.
fn levels_of(rows: [Row], frame: Frame, scale: F64) -> List<F64> {
  [upper, lower] = rows else return [frame.name_y]
  apart = (upper.descent + lower.ascent) * scale + line_gap
  height = apart + (upper.ascent + lower.descent) * scale
  top = max(min(frame.name_y, lowest_middle) - height / 2.0, frame.head_y + hub_radius + web_room)
  [top + upper.ascent * scale, top + upper.ascent * scale + apart]
}

// The width of the frame at the foot of the name, less the room at each end.
fn room_for_name(frame: Frame, row: Row) -> F64 {
  outline = frame.outline()
  foot = frame.name_y - frame.sag + 55.0 + max(0.0, row.descent - depth_with_one_accent)
  var half = 0.0
  while depth_in(outline, point(sheet_size / 2.0 + half, foot)) > end_room { half += 4.0 }
  2.0 * half
}
