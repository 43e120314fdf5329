// The shape of the octopus without its arms. It's measured from the hub, from which they fan out.
import math { pi }
import ./arm { ArmNumber }
import ./geometry { Disc, Point, point, toward }

// An arm is this thick, from its spine to its edge, where it leaves the body.
pub const root_radius = 29.0
pub const hub_radius = 98.0

// The head's ink may stand out this far from its discs, where a crease runs off the web.
const head_spill = 6.0

// The arms are numbered from the left side of the sheet, round underneath, to the right.
pub fn heading_of(number: ArmNumber) -> F64 { pi / 2.0 + (3.5 - F64(number)) * 0.47 }

pub fn root_of(hub: Point, number: ArmNumber) -> Point {
  hub + toward(heading_of(number)) * hub_radius
}

// Discs that cover the eyes and the mantle, which the arms keep away from.
pub fn head_of(hub: Point, is_flipped: Bool = false) -> List<Disc> {
  [
    Disc { center: hub + point(14, -164).faced(is_flipped), radius: 96 },
    Disc { center: hub + point(-46, -66), radius: 36 },
    Disc { center: hub + point(46, -66), radius: 36 },
  ]
}

// The web between the arms.
pub fn web_of(hub: Point) -> Disc { Disc { center: hub, radius: hub_radius } }

// Discs that cover all the ink of the head and its web.
pub fn head_ink(hub: Point, is_flipped: Bool) -> List<Disc> {
  (head_of(hub, is_flipped: is_flipped) + [web_of(hub)]).map(disc => disc.grown(head_spill))
}
