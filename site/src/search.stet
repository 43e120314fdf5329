// Looks for the nearest spot on the sheet that passes a test.
import math { tau }
import ./geometry { Area, Point, point, sheet_size, toward }

pub const ring_spacing = 12.0

const sheet = Area { left: 0, top: 0, right: sheet_size, bottom: sheet_size }

// Searches outward in rings. The spots are whole numbers, so that one can be saved as it is.
pub fn nearest(wanted: Point, farthest: F64, is_clear: fn(Point) -> Bool) -> Point? {
  claim if result is some(spot) { is_clear(spot) }

  for ring in 0..=(farthest / ring_spacing).to_int_clamped(0, 100) {
    count = max(1, 4 * ring)
    for step in 0..count {
      exact = wanted + toward(tau * F64(step) / F64(count)) * (ring_spacing * F64(ring))
      spot = point(exact.x.round(), exact.y.round())
      if sheet.has(spot) and is_clear(spot) { return spot }
    }
  }

  none
}

// Searches outward in squares, through every whole spot. That's some two hundred times as many as
// the rings have.
pub fn nearest_of_all(wanted: Point, farthest: F64, is_clear: fn(Point) -> Bool) -> Point? {
  claim if result is some(spot) { is_clear(spot) }

  var best: Point? = none, limit = farthest
  for half in 0..=farthest.to_int_clamped(0, 1000) {
    if F64(half) > limit { break }
    for along in -half..=half {
      step = point(F64(along), F64(half))
      for spot in [wanted + step, wanted - step, wanted + step.right(), wanted - step.right()] {
        if spot.distance(wanted) <= limit and sheet.has(spot) and is_clear(spot) {
          best = spot
          limit = spot.distance(wanted)
        }
      }
    }
  }

  best
}
