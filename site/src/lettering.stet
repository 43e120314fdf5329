// Lines up signs in a row, and stands each on the sheet as a letter. name.stet and ribbon.stet say
// where.
import ./alphabet {
  Stroke, accent_strokes, horn, letter_height, shoulder_of, strokes_of, telling_parts_of,
}
import ./geometry { Area, Disc, Point, point }
import ./paths { Line, depth_in, resampled }
import ./spelling { Sign }

// The share of a letter's height that's protected, across its full width.
const middle_share = 0.44

// How far the rim round a letter stands out from it, at most.
pub const widest_rim = 11.0

const letter_gap = 11.0
pub const space_width = 26.0

// Smaller letters need more than that, or their words run together.
pub const wide_space_width = 56.0

const accent_gap = 3.0

// A letter as it stands on the sheet. `solid` follows its strokes, and `bounds` leaves out accents.
// `telling_parts` are what tell it from another character, such as the foot of an E or an accent.
// No arm may cover those, or its `middle`.
pub data Letter {
  shapes: List<Line>,
  solid: List<Disc>,
  bounds: Area,
  middle: Area,
  telling_parts: List<Area>,
}

// Whether any of the letter's ink, or of its rim, lies under the disc.
pub fn Letter.is_under(self, disc: Disc) -> Bool {
  @shapes.any(shape => depth_in(shape + [shape[0]], disc.center) > -(disc.radius + widest_rim))
}

pub fn Letter.is_inked_at(self, spot: Point) -> Bool {
  @shapes.any(shape => depth_in(shape + [shape[0]], spot) > 0.0)
}

// The box round a letter's ink, its marks and its rim.
pub fn Letter.box(self) -> Area {
  Area.enclosing(@shapes.flat_map(shape => copy shape)).grown(widest_rim)
}

// The protected middle of a letter that has these bounds.
fn middle_of(bounds: Area) -> Area {
  spare = (bounds.bottom - bounds.top) * (1.0 - middle_share) / 2.0
  Area { ..bounds, top: bounds.top + spare, bottom: bounds.bottom - spare }
}

// A long line is narrowed as well as shrunk, to keep it bold.
pub fn bold_scale(across: F64, largest: F64) -> Point {
  point(across, min(largest, min(across * 1.5, 0.3 + 0.85 * across)))
}

// A letter's strokes are measured from its own center, and `center` is its place in the row.
pub data Glyph {
  strokes: List<Stroke>,
  telling_parts: List<List<Point>>,
  half_width: F64,
  center: F64,
}

// `ascent` and `descent` are how far the ink reaches above and below the middle, marks included.
pub data Row { glyphs: List<Glyph>, width: F64, ascent: F64, descent: F64 }

pub fn in_a_row(signs: [Sign], space: F64) -> Row {
  var glyphs = List<Glyph>(), x = 0.0, width = 0.0
  for sign in signs {
    if sign.character == ' ' {
      x = width + letter_gap + space
      continue
    }

    body = strokes_of(sign.character)
    edges = body.flat_map(stroke => stroke.shape.map(spot => spot.x))
    (left, right) = (edges.min() else 0.0, edges.max() else 0.0)
    to_center = point(-(left + right) / 2.0, -letter_height / 2.0)
    accents = stacked(sign.accents, body).map(stroke => moved(stroke, point(0, to_center.y)))
    parts = telling_parts_of(sign.character, body).map(part => part.map(spot => spot + to_center))
    glyphs.push(Glyph {
      strokes: body.map(stroke => moved(stroke, to_center)) + accents,
      telling_parts: parts + accents.map(stroke => stroke.shape),
      half_width: (right - left) / 2.0,
      center: x + (right - left) / 2.0,
    })

    width = x + right - left

    // A horn sticks out to the right, so the next letter makes way for it.
    if sign.accents.has(horn) {
      width = max(width, x + (right - left) / 2.0 + extent(accents).right)
    }

    x = width + letter_gap
  }

  ink = extent(glyphs.flat_map(glyph => copy glyph.strokes))
  half = letter_height / 2.0
  Row { glyphs, width, ascent: max(half, -ink.top), descent: max(half, ink.bottom) }
}

// An accent that would land on an earlier one goes past it, away from the letter.
fn stacked(accents: [Char], body: [Stroke]) -> List<Stroke> {
  var strokes = List<Stroke>()
  for accent in accents {
    own = placed_over(body, accent)
    lift = if strokes.is_empty() { 0.0 } else { lift_to_clear(extent(own), extent(strokes)) }
    strokes.append(own.map(stroke => moved(stroke, point(0, -lift))))
  }

  strokes
}

// An accent's strokes, measured across from the center of its letter.
fn placed_over(body: [Stroke], accent: Char) -> List<Stroke> {
  if accent != horn { return accent_strokes(accent) }
  shoulder = shoulder_of(body) - point(extent(body).center().x, 0)
  accent_strokes(accent).map(stroke => moved(stroke, shoulder))
}

// It's negative for an accent that hangs below its letter.
fn lift_to_clear(accent: Area, earlier: Area) -> F64 {
  if not earlier.grown(accent_gap).overlaps(accent) { return 0.0 }
  if accent.bottom > letter_height { return accent.top - earlier.bottom - accent_gap }
  accent.bottom - earlier.top + accent_gap
}

fn extent(strokes: [Stroke]) -> Area {
  Area.enclosing(strokes.flat_map(stroke => copy stroke.shape))
}

fn moved(stroke: Stroke, step: Point) -> Stroke {
  Stroke {
    spine: stroke.spine.map(spot => spot + step),
    shape: stroke.shape.map(spot => spot + step),
  }
}

pub fn placed(glyph: Glyph, center: Point, scale: Point, tilt: F64) -> Letter {
  (half_width, half_height) = (glyph.half_width * scale.x, letter_height / 2.0 * scale.y)
  spines =
    glyph.strokes.map(stroke => stroke.spine.map(spot => on_sheet(spot, center, scale, tilt)))
  bounds = Area.around(center, half_width, half_height)
  Letter {
    shapes: glyph.strokes.map(
      stroke => stroke.shape.map(spot => on_sheet(spot, center, scale, tilt))
    ),
    solid: spines.flat_map(spine => resampled(spine, 9.0)
      .map(spot => Disc { center: spot, radius: 8.0 + 11.0 * scale.x })),
    bounds,
    middle: middle_of(bounds),
    telling_parts: glyph.telling_parts.map(
      part => Area.enclosing(part.map(spot => on_sheet(spot, center, scale, tilt)))
    ),
  }
}

fn on_sheet(spot: Point, center: Point, scale: Point, tilt: F64) -> Point {
  center + point(spot.x * scale.x, spot.y * scale.y).turned(tilt)
}
