// A coarse map of how much room there is at each place on the sheet. The search looks at thousands
// of curves, and a lookup here is far cheaper than measuring.
import ./geometry { Disc, Point, point, sheet_size }
import ./paths { depth_in }

const cell_size = 8.0
const cells_across = 126

// Nothing is noticed from farther away than this.
pub const horizon = 96.0

// For each cell, the distance to the nearest thing, and the heading of that thing if it's an arm.
pub type Field { gaps: List<F64>, headings: List<F64> }

pub fn Field.new() -> Field {
  cells = cells_across * cells_across
  Field { gaps: List.filled(cells, horizon), headings: List.filled(cells, 0.0) }
}

pub fn Field.inside(outline: [Point]) -> Field {
  var field = Field()
  for cell, edit gap in field.gaps {
    spot = point(F64(cell % cells_across), F64(cell / cells_across)) * cell_size
    gap = min(horizon, depth_in(outline, spot))
  }

  field
}

pub fn Field.of(discs: [Disc]) -> Field {
  var field = Field()
  for disc in discs { field.add(disc) }
  field
}

pub fn Field.add(edit self, disc: Disc, heading: F64 = 0.0) {
  span = disc.radius + horizon
  for row in line_near(disc.center.y - span)..=line_near(disc.center.y + span) {
    down = F64(row) * cell_size - disc.center.y
    for column in line_near(disc.center.x - span)..=line_near(disc.center.x + span) {
      across = F64(column) * cell_size - disc.center.x
      gap = (across * across + down * down).sqrt() - disc.radius
      cell = row * cells_across + column
      if gap < @gaps[cell] {
        @gaps[cell] = gap
        @headings[cell] = heading
      }
    }
  }
}

fn line_near(coordinate: F64) -> Int {
  (coordinate / cell_size + 0.5).to_int_clamped(0, cells_across - 1)
}

// Every field has the same cells, so one of these serves for them all.
pub fn cell_at(spot: Point) -> Int { line_near(spot.y) * cells_across + line_near(spot.x) }

pub fn Field.gap(self, cell: Int) -> F64 { @gaps[cell] }
pub fn Field.heading(self, cell: Int) -> F64 { @headings[cell] }

test "a field gives the gap to the nearest disc, up to its horizon" {
  var field = Field.of([Disc { center: point(80, 80), radius: 10 }])
  field.add(Disc { center: point(160, 80), radius: 20 }, heading: 2.0)
  expect field.gap(cell_at(point(104, 80))) == 14.0
  expect field.gap(cell_at(point(128, 80))) == 12.0
    and field.heading(cell_at(point(128, 80))) == 2.0
  expect field.gap(cell_at(point(sheet_size + 50.0, -50))) == horizon
}
