// Grows the eight arms. Each in turn tries many gestures at random, and then nudges the best few
// until they stop improving. It does so again once it can see where the others have gone.
import math { pi }
import random { Rng }
import ./arm { ArmNumber, arm_count }
import ./body { heading_of, root_of, root_radius }
import ./design { Scene, share }
import ./field { Field }
import ./geometry { Area, Disc, Point, point, toward, wrapped }
import ./holds { reach }
import ./jobs { Job, share_jobs }
import ./judge { Surroundings }
import ./layout { Layout }
import ./lettering { Letter }
import ./paths { depth_in }
import ./spiral { Curve, Gesture, Root, aim, tip_radius }

const rounds = 3
const spare_rounds = 3
const guesses = 260
const finalists = 3
const nudges = 70

// From the outside in, since the outer arms have the most water to fill.
const growing_order = [0, 7, 1, 6, 2, 5, 3, 4]

// An arm that's mended has only one round, so it minds the walls from the start.
const mending_strictness = 8.0
const hook_worth = 3000.0

// What one arm has to do. `curl` is from 0 to 1. An arm that's being mended has a `model` to keep
// to.
data Brief { root: Root, job: Job, curl: F64, model: Model? = none }

// A curve as it was, and the cost of each unit that the arm strays from it.
data Model { gesture: Gesture, beads: List<Disc>, stiffness: F64, name: List<Letter> }

data Attempt { curve: Curve, cost: F64 }

// An arm that hasn't grown yet is a stump, so that the others leave it a way out.
type Limb = stump(root: Root) | grown(curve: Curve)

fn Limb.curve(self) -> Curve? {
  if self is :grown(curve) { curve } else { none }
}

export fn grow(scene: Scene, layout: Layout) -> List<Curve> {
  jobs = share_jobs(layout)
  briefs = List.filled_by(arm_count, number => Brief {
    root: Root {
      spot: root_of(layout.hub, number),
      heading: heading_of(number),
      taper: share(scene.taper),
    },
    job: jobs[number],
    curl: share(scene.curl),
  })

  var around = Surroundings.of(layout, share(scene.tangle))
  var limbs = briefs.map(brief => Limb.stump(brief.root))
  for round in 0..rounds + spare_rounds {
    // The spare rounds are for an arm that has ended up over the frame, and mind the walls more.
    is_spare = round >= rounds
    if is_spare { around.strictness *= 2.0 }
    for number in growing_order.sorted_by(number => jobs[number] == :roam) {
      if is_spare and limbs[number] is :grown(curve) and is_inside(curve, layout) { continue }
      var rng = random.stream(scene.seed, round * arm_count + number)
      around.arms = other_arms(limbs, number)
      limbs[number] = :grown(best_curve(briefs[number], limbs[number].curve(), around, edit rng))
    }
  }

  limbs.map(limb => limb.curve() else panic("an arm wasn't grown"))
}

// Grows one arm of a flipped octopus again, for a job, and as near as it can to where it was.
export fn mend(
  scene: Scene,
  layout: Layout,
  curves: List<Curve>,
  number: ArmNumber,
  job: Job,
  stiffness: F64,
) -> Curve {
  // A flipped octopus's arms are numbered from the right, so each has its opposite's root.
  curve = curves[number]
  brief = Brief {
    root: Root { ..curve.root, spot: root_of(layout.hub, arm_count - 1 - number) },
    job,
    curl: share(scene.curl),
    model: Model {
      gesture: curve.gesture,
      beads: curve.arm().beads,
      stiffness,
      name: layout.letters,
    },
  }

  var around = Surroundings.of(layout, share(scene.tangle))
  around.strictness = mending_strictness
  around.arms = other_arms(curves.map(it => Limb.grown(it)), number)
  var rng = random.stream(scene.seed, stiffness.to_int_clamped() * arm_count + number)
  best_curve(brief, none, around, edit rng)
}

pub fn is_inside(curve: Curve, layout: Layout) -> Bool {
  curve.arm().beads.all(bead => depth_in(layout.outline, bead.center) > bead.radius)
}

fn other_arms(limbs: [Limb], except: Int) -> Field {
  var field = Field()
  for number, limb in limbs {
    if number == except { continue }
    match limb {
      :grown(curve) => for sample in curve.samples(11.0) {
        field.add(sample.disc, heading: sample.heading)
      }
      :stump(root) => for step in 0..6 {
        center = root.spot + toward(root.heading) * (14.0 * F64(step))
        field.add(Disc { center, radius: root_radius - 2.0 * F64(step) }, heading: root.heading)
      }
    }
  }

  field
}

fn best_curve(brief: Brief, earlier: Curve?, around: Surroundings, edit rng: Rng) -> Curve {
  var attempts = List<Attempt>()
  for _ in 0..guesses {
    attempts.push(attempt(brief, guess(brief, around, edit rng), around))
  }

  if earlier is some(curve) { attempts.push(attempt(brief, curve.gesture, around)) }
  attempts.sort_by(it => it.cost)
  attempts.truncate(finalists)

  for edit best in attempts {
    for nudge in 0..nudges {
      strength = 1.0 - 0.8 * F64(nudge) / F64(nudges)
      next = attempt(brief, nudged(brief, best.curve.gesture, strength, edit rng), around)
      if next.cost < best.cost { best = next }
    }
  }

  attempts.sort_by(it => it.cost)
  attempts[0].curve
}

fn attempt(brief: Brief, gesture: Gesture, around: Surroundings) -> Attempt {
  curve = aim(brief.root, gesture)
  var cost = around.cost(curve, brief.job)
  if brief.model is some(model) {
    cost += model.stiffness * straying(curve, model.beads)
    if brief.job is :clasp(_, _) and around.is_hook(curve.arm().beads, model.name) {
      cost -= hook_worth
    }
  }

  Attempt { cost, curve }
}

// The mean distance from a place on the curve to the bead that's the same share of the way along.
fn straying(curve: Curve, beads: [Disc]) -> F64 {
  samples = curve.samples(16.0)
  var total = 0.0
  for at, sample in samples {
    total += sample.disc.center.distance(beads[at * (beads.size - 1) / (samples.size - 1)].center)
  }

  total / F64(samples.size)
}

fn guess(brief: Brief, around: Surroundings, edit rng: Rng) -> Gesture {
  if brief.model is some(model) and rng.chance(0.7) {
    return nudged(brief, model.gesture, 2.0 * rng.float(), edit rng)
  }

  (center, radius) = match brief.job {
    :hold(grip) => (grip, between(edit rng, 36, 46))
    :clasp(letters, handholds) => {
      radius = between(edit rng, 34, 52)
      (spot_to_hook_from(letters, handholds, radius, edit rng), radius)
    }
    :roam => {
      spot = empty_spot(brief.root, around, edit rng)
      (spot, around.room_at(spot) * between(edit rng, 0.7, 1.3))
    }
  }

  spin = if rng.chance(0.5) { 1.0 } else { -1.0 }
  bearing = wrapped((center - brief.root.spot).angle() - brief.root.heading)
  Gesture {
    ..coil(brief, center, radius, spin),
    turn: bearing + spin * between(edit rng, -0.6, 1.5 * pi),
    sway: 0.65 * rng.normal(),
    ripple: 0.32 * rng.normal(),
  }
}

fn nudged(brief: Brief, gesture: Gesture, strength: F64, edit rng: Rng) -> Gesture {
  step = point(rng.normal(), rng.normal()) * (12.0 * strength)
  center = if brief.job is :hold(grip) { grip } else { gesture.center + step }
  Gesture {
    ..coil(brief, center, gesture.outer_radius + 5.0 * strength * rng.normal(), gesture.spin),
    turn: gesture.turn + 0.3 * strength * rng.normal(),
    sway: gesture.sway + 0.13 * strength * rng.normal(),
    ripple: gesture.ripple + 0.1 * strength * rng.normal(),
  }
}

// A grip always goes right round its object. Any other coil makes as many laps as the curl dial
// asks for, if it's wide enough to hold them.
fn coil(brief: Brief, center: Point, radius: F64, spin: F64) -> Gesture {
  tip = tip_radius(brief.root.taper)
  if brief.job is :hold(_) {
    outer_radius = radius.clamp(36.0, 46.0)
    return Gesture {
      center,
      outer_radius,
      inner_radius: 12.0 + tip,
      laps: 1.05 + 0.35 * brief.curl,
      spin,
      turn: 0,
    }
  }

  outer_radius =
    radius.clamp(30.0 + 10.0 * brief.curl, if brief.job == :roam { 95.0 } else { 54.0 })
  laps = min(0.45 + 1.75 * brief.curl, 0.5 + outer_radius / 44.0)
  Gesture {
    center,
    outer_radius,
    inner_radius: tip + 16.0 - 12.0 * brief.curl,
    laps,
    spin,
    turn: 0,
  }
}

// The emptiest of a few spots that the arm can reach.
fn empty_spot(root: Root, around: Surroundings, edit rng: Rng) -> Point {
  var best = root.spot
  for _ in 0..7 {
    spot = root.spot
      + toward(root.heading + between(edit rng, -1.9, 1.9)) * between(edit rng, 110, reach)
    if best == root.spot or around.room_at(spot) > around.room_at(best) { best = spot }
  }

  best
}

// The center of a coil that lies above or below the letters, and passes over one of their
// handholds.
fn spot_to_hook_from(letters: Area, handholds: [Point], radius: F64, edit rng: Rng) -> Point {
  handhold = handholds[rng.below(handholds.size)]
  outward = if handhold.y < letters.center().y { -pi / 2.0 } else { pi / 2.0 }
  handhold + toward(outward + between(edit rng, -0.9, 0.9)) * (radius * between(edit rng, 0.5, 1.0))
}

fn between(edit rng: Rng, low: F64, high: F64) -> F64 { low + (high - low) * rng.float() }
