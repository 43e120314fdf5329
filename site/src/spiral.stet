// The curve of one arm: a swaying reach from the root, and then a logarithmic spiral. The curve is
// defined by its heading at each distance along it, so it can't have a corner or a kink.
import math { pi, tau }
import ./arm { Arm, bead_spacing }
import ./body { root_radius }
import ./geometry { Disc, Point, toward, wrapped }

// Where an arm leaves the body, and how it thins from there. `taper` is from 0 to 1.
pub data Root { spot: Point, heading: F64, taper: F64 }

// The few numbers from which an arm is grown.
pub data Gesture {
  // The coil winds in toward `center`, from one radius to the other. Its `spin` is 1 for
  // clockwise, and -1 for the other way.
  center: Point,
  outer_radius: F64,
  inner_radius: F64,
  laps: F64,
  spin: F64,
  // How far the arm turns in all, before the coil begins.
  turn: F64,
  // How strongly the reach bends in an S, and in a shorter wave.
  sway: F64 = 0.0,
  ripple: F64 = 0.0,
}

// A gesture, with the arch and the length of reach that bring it to its coil.
pub data Curve { root: Root, gesture: Gesture, arch: F64, reach: F64 }

const solver_steps = 16
const longest_reach = 900.0

// Solves for the arch by Newton's method. If there's no answer, the curve is still smooth, and just
// coils in the wrong place.
pub fn aim(root: Root, gesture: Gesture) -> Curve {
  entry = root.heading + gesture.turn - gesture.spin * (pi / 2.0 + gesture.tightening().atan())
  chord = gesture.center + toward(entry) * gesture.outer_radius - root.spot
  arch = 2.0 * wrapped(chord.angle() - root.heading) - gesture.turn
  var curve = Curve {
    root,
    gesture,
    arch,
    reach: (1.2 * chord.length()).clamp(40.0, longest_reach),
  }

  for _ in 0..7 {
    var travel = Point {}, response = Point {}
    for step in 0..solver_steps {
      share = (F64(step) + 0.5) / F64(solver_steps)
      along = toward(curve.reach_heading(share)) / F64(solver_steps)
      travel += along
      response += along * hump(share)
    }

    slope = max(0.2, response.dot(travel) / (travel.dot(travel) + 1e-9))
    curve.arch += (wrapped(chord.angle() - travel.angle()) / slope).clamp(-1.0, 1.0)
    curve.reach = (chord.length() / (travel.length() + 1e-9)).clamp(40.0, longest_reach)
  }

  curve
}

// Rises from 0 to 1 and falls again, and is level at both ends.
fn hump(share: F64) -> F64 { 16.0 * share * share * (1.0 - share) * (1.0 - share) }

// How much the coil's radius of curvature shrinks for each unit of its length.
fn Gesture.tightening(self) -> F64 { (@outer_radius / @inner_radius).ln() / (@laps * tau) }

// The reach leaves the root straight, and ends up bending exactly as the coil begins.
fn Curve.reach_heading(self, share: F64) -> F64 {
  swing = 2.0 * share - 1.0
  coil_bend = @gesture.spin * @reach / @gesture.outer_radius
  @root.heading
    + @gesture.turn * share * share * (3.0 - 2.0 * share)
    + coil_bend * share * share * share * (share - 1.0)
    + hump(share) * (
      @arch + 3.5 * @gesture.sway * swing + @gesture.ripple * (12.0 * swing * swing - 1.0)
    )
}

pub fn Curve.length(self) -> F64 {
  @reach + (@gesture.outer_radius - @gesture.inner_radius) / @gesture.tightening()
}

pub fn tip_radius(taper: F64) -> F64 { 7.0 - 3.8 * taper }

// A place on a curve. `bend` is its curvature, and `along` its distance from the root.
pub data Sample { disc: Disc, heading: F64, bend: F64, along: F64 }

// Walks the curve from root to tip, in even steps of about `spacing`.
pub fn Curve.samples(self, spacing: F64) -> List<Sample> {
  length = @length()
  count = (length / spacing).round().to_int_clamped(2, 2000)
  step = length / F64(count)
  (tightening, tip) = (@gesture.tightening(), tip_radius(@root.taper))

  var spot = @root.spot, heading = @root.heading
  var samples: List<Sample> = [
    Sample { disc: Disc { center: spot, radius: root_radius }, heading, bend: 0, along: 0 },
  ]
  for at in 1..=count {
    along = step * F64(at)
    next = if along < @reach {
      @reach_heading(along / @reach)
    } else {
      shrunk = 1.0 - tightening * (along - @reach) / @gesture.outer_radius
      @root.heading + @gesture.turn - @gesture.spin * shrunk.ln() / tightening
    }

    spot += toward((heading + next) / 2.0) * step
    radius =
      tip + (root_radius - tip) * (F64(count - at) / F64(count)).pow(0.55 + 0.8 * @root.taper)
    samples.push(Sample {
      disc: Disc { center: spot, radius },
      heading: next,
      bend: (next - heading) / step,
      along,
    })

    heading = next
  }

  samples
}

// The same curve, on the other side of the sheet.
pub fn Curve.mirrored(self) -> Curve {
  Curve {
    root: Root { ..@root, spot: @root.spot.mirrored(), heading: pi - @root.heading },
    gesture: Gesture {
      ..@gesture,
      center: @gesture.center.mirrored(),
      spin: -@gesture.spin,
      turn: -@gesture.turn,
      sway: -@gesture.sway,
      ripple: -@gesture.ripple,
    },
    arch: -@arch,
    reach: @reach,
  }
}

pub fn Curve.arm(self) -> Arm {
  Arm { beads: @samples(bead_spacing).map(sample => sample.disc) }
}
