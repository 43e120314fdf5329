// Looks for the nearest spot on the sheet that passes a test. The spots are whole numbers, so that
// one can be saved as it is.
import math { tau }
import ./geometry { Area, Point, point, sheet_size, toward }

pub const ring_spacing = 12.0

const sheet = Area { left: 0, top: 0, right: sheet_size, bottom: sheet_size }

pub type Search =
  // Goes out in rings, so it can miss a pocket of water that lies between them.
  | rough
  // Misses no whole spot, but tries some two hundred times as many.
  | exact

pub fn Search.nearest(self, wanted: Point, within: F64, is_clear: fn(Point) -> Bool) -> Point? {
  claim if result is some(spot) { is_clear(spot) }

  match self {
    :rough => roughly_nearest(wanted, within, is_clear)
    :exact => exactly_nearest(wanted, within, is_clear)
  }
}

// A spot on the last ring may be a little farther than `within`, once it's rounded.
pub fn roughly_nearest(wanted: Point, within: F64, is_clear: fn(Point) -> Bool) -> Point? {
  claim if result is some(spot) { is_clear(spot) }

  for ring in 0..=(within / ring_spacing).to_int_clamped(0, 100) {
    count = max(1, 4 * ring)
    for step in 0..count {
      exact = wanted + toward(tau * F64(step) / F64(count)) * (ring_spacing * F64(ring))
      spot = point(exact.x.round(), exact.y.round())
      if sheet.has(spot) and is_clear(spot) { return spot }
    }
  }

  none
}

// Goes out in squares, until no nearer spot can be left.
fn exactly_nearest(wanted: Point, within: F64, is_clear: fn(Point) -> Bool) -> Point? {
  claim if result is some(spot) { is_clear(spot) }

  var best: Point? = none, limit = within
  for half in 0..=within.to_int_clamped(0, 1000) {
    if F64(half) > limit { break }
    for along in -half..=half {
      step = point(F64(along), F64(half))
      for spot in [wanted + step, wanted - step, wanted + step.right(), wanted - step.right()] {
        if spot.distance(wanted) <= limit and sheet.has(spot) and is_clear(spot) {
          best = spot
          limit = spot.distance(wanted)
        }
      }
    }
  }

  best
}
