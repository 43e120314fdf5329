// Draws the ribbon and its motto. The face is pale in every ink, so the letters need no rim.
import ./geometry { point }
import ./marks { Mark, filled, flick, stroked }
import ./paths { Line }
import ./ribbon { Band, Ribbon, hem, tail_shift }

const edge_width = 4.5
const hatch_spacing = 6.5
const sides = [-1.0, 1.0]

pub fn draw_ribbon(ribbon: Ribbon) -> List<Mark> {
  band = ribbon.band
  (face, tails, folds) =
    (band.face(), sides.map(side => band.tail(side)), sides.map(side => band.fold(side)))
  [
    filled(:brass, tails),
    filled(:line, sides.flat_map(side => tail_hatching(band, side))),
    stroked(:line, edge_width, tails),
    filled(:shade, folds),
    stroked(:line, edge_width, folds),
    filled(:paper, [face]),
    filled(:brass, [lower_hem(band)]),
    filled(:line, sides.flat_map(side => face_hatching(band, side))),
    stroked(:line, edge_width, [face]),
    filled(:letter, ribbon.letters.flat_map(letter => copy letter.shapes)),
  ]
}

// The paper under the ribbon, which keeps the waves and the rope from running into it.
pub fn ribbon_rim(ribbon: Ribbon) -> Mark {
  stroked(:paper, 13, [ribbon.band.face()] + sides.map(side => ribbon.band.tail(side)))
}

// The light comes from above, so the face has a strip of shade along its foot.
fn lower_hem(band: Band) -> Line {
  (right, bottom) = (band.half_length, band.half_width)
  top = bottom - 0.55 * hem
  band.arc.bent([
    point(-right, top),
    point(right, top),
    point(right, bottom),
    point(-right, bottom),
  ])
}

// The face darkens at each end, where it turns away.
fn face_hatching(band: Band, side: F64) -> List<Line> {
  hatching(band, side, 0.0, if side > 0.0 { -24.0 } else { -17.0 })
}

// The face casts a shadow on each tail.
fn tail_hatching(band: Band, side: F64) -> List<Line> { hatching(band, side, tail_shift, 30.0) }

// Strokes that run along the ribbon from one end of its face, and are long and short by turns.
fn hatching(band: Band, side: F64, shift: F64, length: F64) -> List<Line> {
  count = (2.0 * band.half_width / hatch_spacing).to_int_clamped()
  List.filled_by(count - 1, at => {
    across = shift + band.half_width * (2.0 * F64(at + 1) / F64(count) - 1.0)
    reach = length * if at % 2 == 0 { 1.0 } else { 0.62 }
    (from, to) = (band.from_end(side, 0, across), band.from_end(side, reach, across))
    flick(band.arc.at(from.x, from.y), band.arc.at(to.x, to.y), 3.4)
  })
}
