// Sets a motto on a ribbon, which follows an arc across the top or the foot of a frame.
import json { Json }
import ./frames { Frame }
import ./geometry { Area, Disc, Point, point, sheet_size }
import ./lettering { Letter, Row, bold_scale, in_a_row, placed, wide_space_width }
import ./paths { Line, depth_in, resampled }
import ./spelling { spell_motto }

pub table Place | label: Str {
  top           | "Top"
  foot          | "Foot"
}

pub Place is Json

const largest_scale = 0.5

// The bare ribbon above and below the words, and at each end of them.
pub const hem = 13.0
const end_room = 34.0

// A tail is folded back behind the face for `fold_length`, and lies `tail_shift` nearer the middle
// of the sheet. It sticks out by `tail_length`, and has a notch cut in it.
const fold_length = 34.0
pub const tail_shift = 20.0
const tail_length = 62.0
const notch_depth = 24.0

// A ribbon's discs stand out this far from its edge, which covers its line and its rim.
pub const fringe = 12.0

// `edge_y` is where the ribbon's outer edge crosses the middle of the sheet, so a ribbon that's
// wider for its marks grows inward. `bend` is one over its radius, and is positive for an arch.
// `longest` is the most room that its words may take.
data Course { edge_y: F64, bend: F64, longest: F64 }

table course_of(frame: Frame, place: Place) -> Course {
  :round  | :top  => Course { edge_y: 14, bend: 1.0 / 500.0, longest: 680 }
  :round  | :foot => Course { edge_y: 986, bend: -1.0 / 540.0, longest: 680 }
  :oval   | :top  => Course { edge_y: 14, bend: 1.0 / 460.0, longest: 660 }
  :oval   | :foot => Course { edge_y: 986, bend: -1.0 / 520.0, longest: 660 }
  :plate  | :top  => Course { edge_y: 14, bend: 0, longest: 700 }
  :plate  | :foot => Course { edge_y: 986, bend: 0, longest: 700 }
  :arch   | :top  => Course { edge_y: 14, bend: 1.0 / 460.0, longest: 660 }
  :arch   | :foot => Course { edge_y: 986, bend: 0, longest: 700 }
  :shield | :top  => Course { edge_y: 14, bend: 1.0 / 1500.0, longest: 700 }
  :shield | :foot => Course { edge_y: 950, bend: -1.0 / 620.0, longest: 660 }
  :heart  | :top  => Course { edge_y: 58, bend: -1.0 / 2600.0, longest: 700 }
  :heart  | :foot => Course { edge_y: 920, bend: -1.0 / 800.0, longest: 660 }
}

// The line that the middle of the ribbon follows.
pub data Arc { level: F64, bend: F64 }

// A place on the ribbon, measured from its center.
pub fn Arc.at(self, along: F64, down: F64) -> Point {
  turn = along * @bend
  on_line = if @bend == 0.0 { point(along, 0) } else { point(turn.sin(), 1.0 - turn.cos()) / @bend }
  point(sheet_size / 2.0, @level) + on_line + point(0, down).turned(turn)
}

// Bends a shape to the arc, with enough points for its edges to be smooth.
pub fn Arc.bent(self, corners: [Point]) -> Line {
  var line = List<Point>()
  for at, corner in corners {
    line.append(resampled([corner, corners[(at + 1) % corners.size]], 8.0))
  }

  (line + [corners[0]]).map(spot => @at(spot.x, spot.y))
}

// The cloth of a ribbon: a face for the letters, and a tail at each end. `inward` is 1 if the tails
// hang below the face, and -1 if they rise above it.
pub data Band { arc: Arc, half_length: F64, half_width: F64, inward: F64 }

// `solid` covers all the band's ink, and its rim.
pub data Ribbon { band: Band, letters: List<Letter>, solid: List<Disc> }

// It's none if there's nothing to draw.
pub fn ribbon_for(motto: Str, frame: Frame, place: Place) -> Ribbon? {
  signs = spell_motto(motto).signs
  if signs.is_empty() { return none }
  (row, course) = (in_a_row(signs, wide_space_width), course_of(frame, place))
  scale = bold_scale(min(largest_scale, course.longest / row.width), largest_scale)
  half_width = (row.ascent + row.descent) / 2.0 * scale.y + hem
  inward = if place == :top { 1.0 } else { -1.0 }
  arc = Arc { level: course.edge_y + inward * half_width, bend: course.bend }
  band = Band { arc, half_length: row.width / 2.0 * scale.x + end_room, half_width, inward }
  Ribbon { band, letters: set_along(arc, row, scale), solid: band.covering() }
}

// These letters tilt much farther than the name's, so the box for a middle takes in all its
// corners.
fn set_along(arc: Arc, row: Row, scale: Point) -> List<Letter> {
  down = (row.ascent - row.descent) / 2.0 * scale.y
  row.glyphs.map(glyph => {
    along = (glyph.center - row.width / 2.0) * scale.x
    (center, tilt) = (arc.at(along, down), along * arc.bend)
    letter = placed(glyph, center, scale, tilt)
    corners = letter.middle.corners().map(corner => center + (corner - center).turned(tilt))
    Letter { ..letter, middle: Area.enclosing(corners) }
  })
}

pub fn Band.face(self) -> Line {
  @arc.bent(Area.around(Point {}, @half_length, @half_width).corners())
}

// The arc's measures of a place that's given from one end. `side` is -1 for the left, and 1 for the
// right.
pub fn Band.from_end(self, side: F64, beyond: F64, inward: F64) -> Point {
  point(side * (@half_length + beyond), @inward * inward)
}

pub fn Band.tail(self, side: F64) -> Line {
  (outer, inner) = (tail_shift - @half_width, tail_shift + @half_width)
  @arc.bent([
    @from_end(side, -fold_length, outer),
    @from_end(side, tail_length, outer),
    @from_end(side, tail_length - notch_depth, tail_shift),
    @from_end(side, tail_length, inner),
    @from_end(side, -fold_length, inner),
  ])
}

pub fn Band.outlines(self) -> List<Line> { [@face(), @tail(-1), @tail(1)] }

// The back of the ribbon, which shows between the face and a tail.
pub fn Band.fold(self, side: F64) -> Line {
  @arc.bent([
    @from_end(side, -fold_length, @half_width),
    @from_end(side, 0, @half_width),
    @from_end(side, -fold_length, @half_width + tail_shift),
  ])
}

// Small discs round the edges of the face and the tails, and larger ones that fill them.
fn Band.covering(self) -> List<Disc> {
  var discs = @discs_over(@face(), @from_end(-1, 0, 0), @from_end(1, 0, 0))
  for side in [-1.0, 1.0] {
    (from, to) =
      (@from_end(side, -fold_length, tail_shift), @from_end(side, tail_length, tail_shift))
    discs.append(@discs_over(@tail(side), from, to))
  }

  discs
}

// `from` and `to` are the ends of the shape's middle line, in the arc's measures.
fn Band.discs_over(self, shape: Line, from: Point, to: Point) -> List<Disc> {
  inside = resampled([from, to], 18.0)
    .flat_map(
      spot => [-0.55, 0.0, 0.55].map(share => @arc.at(spot.x, spot.y + share * @half_width))
    )
    .map(center => Disc { center, radius: depth_in(shape, center) })
  shape.map(center => Disc { center, radius: fringe })
    + inside.filter(disc => disc.radius > 0.0).map(disc => disc.grown(fringe))
}
