// Says how good a curve would look among its neighbors. This is all a matter of taste, and no rule
// depends on it. The weights were tuned by eye, and are mostly per unit of an arm's length.
import ./arm { Arm }
import ./body { head_of, hub_radius }
import ./field { Field, cell_at }
import ./geometry { Area, Disc, Point }
import ./holds { is_coiled_round, reach }
import ./jobs { Job }
import ./layout { Layout }
import ./lettering { Letter }
import ./ribbon { fringe }
import ./spiral { Curve, Sample }
import ./weave { covers_any, has_doubled_back, inked_area, touches }

// An arm hooks the name if its spine is on the ink for this many beads.
pub const least_hook_beads = 4

const spacing = 11.0
const missed_grip = 20_000.0

// This much of an arm's end should be in sight, even if its coil is loose and short.
const end_length = 160.0

// An arm is packed in among the others for this far from its root.
const packed_length = 60.0

// `tangle` is from 0 to 1, and `strictness` multiplies the cost of running into a wall.
pub data Surroundings {
  hub: Point,
  protected: List<Area>,
  walls: Field,
  letters: Field,
  objects: Field,
  ribbon: Field,
  arms: Field,
  tangle: F64,
  strictness: F64 = 1.0,
}

pub fn Surroundings.of(layout: Layout, tangle: F64) -> Surroundings {
  var walls = Field.inside(layout.outline)
  for disc in head_of(layout.hub, is_flipped: layout.is_flipped) { walls.add(disc) }
  Surroundings {
    hub: layout.hub,
    protected: layout.protected(),
    walls,
    letters: Field.of(layout.letters.flat_map(letter => letter.solid)),
    objects: Field.of(layout.props.flat_map(prop => prop.solid())),
    ribbon: Field.of(layout.ribbon?.solid else []),
    arms: Field(),
    tangle,
  }
}

// The distance from a spot to the nearest thing of any kind.
pub fn Surroundings.room_at(self, spot: Point) -> F64 {
  cell = cell_at(spot)
  to_solid = min(@letters.gap(cell), min(@objects.gap(cell), @ribbon.gap(cell)))
  min(min(@walls.gap(cell), @arms.gap(cell)), to_solid)
}

// Lower is better.
pub fn Surroundings.cost(self, curve: Curve, job: Job) -> F64 {
  samples = curve.samples(spacing)
  var per_length = 0.0
  for sample in samples {
    is_coil = sample.along > curve.reach
    per_length += awkwardness(sample, is_coil)
      + @trespass(sample, job, is_coil)
      + @crowding(sample, is_coil)
      - 0.02 * (@room_at(sample.disc.center) - sample.disc.radius).clamp(0.0, 55.0)
  }

  spacing * per_length
    + @tangling(samples)
    + @self_crossing(samples, curve.reach)
    + missing(curve, samples)
    + @hiding(samples, min(curve.reach, curve.length() - end_length))
    + @shirking(curve, samples, job)
    + 0.002 * (curve.length() - 760.0 - 160.0 * @tangle).powi(2)
}

// A thick arm can't bend sharply, and a straight one looks stiff.
fn awkwardness(sample: Sample, is_coil: Bool) -> F64 {
  bend = sample.bend.abs()
  pinch = 60.0 * max(0.0, bend * sample.disc.radius - 0.42)
  if is_coil { return 0.3 * pinch }
  pinch + 900.0 * bend * bend + max(0.0, 1.0 - bend * 130.0)
}

// The cost of running into the frame, the body, an object or the name.
fn Surroundings.trespass(self, sample: Sample, job: Job, is_coil: Bool) -> F64 {
  (spot, radius) = (sample.disc.center, sample.disc.radius)
  cell = cell_at(spot)
  var cost = 0.0
  if sample.along > packed_length {
    wall = min(@walls.gap(cell), spot.distance(@hub) - hub_radius - 10.0) - radius - 9.0
    if wall < 0.0 { cost += @strictness * (6.0 - 4.0 * wall) }
  }

  is_own_grip = job is :hold(grip) and spot.distance(grip) < 48.0
  if @objects.gap(cell) < radius + 5.0 and not is_own_grip { cost += 8.0 }

  if @letters.gap(cell) < radius and not (is_coil and job is :clasp(_, _)) {
    cost += if is_coil { 5.0 } else { 0.35 }
  }

  cost
}

// An arm may pass behind the ribbon, but its end should be in sight. That may curl over the ribbon
// if it keeps off what's protected, all the way back to the last place where it was in the clear.
fn Surroundings.hiding(self, samples: [Sample], end_start: F64) -> F64 {
  var passing = 0.0, ending = 0.0
  for sample in samples {
    if @ribbon.gap(cell_at(sample.disc.center)) > 4.0 - fringe { continue }
    if sample.along < end_start { passing += 1.0 } else { ending += 1.0 }
  }

  if ending == 0.0 { return 7.0 * passing }
  for sample in reverse samples {
    disc = sample.disc
    if @protected.any(area => inked_area(disc.grown(2)).overlaps(area)) { break }
    if sample.along < end_start and @room_at(disc.center) > disc.radius + 16.0 {
      return 7.0 * passing - 50.0 * min(ending, 4.0)
    }
  }

  7.0 * passing + 400.0 + 200.0 * ending
}

// Arms should cross squarely and get clear again, and should leave one another's coils in view.
fn Surroundings.crowding(self, sample: Sample, is_coil: Bool) -> F64 {
  cell = cell_at(sample.disc.center)
  overlap = sample.disc.radius + 7.0 - @arms.gap(cell)
  if overlap <= 0.0 { return 0.0 }
  if sample.along < packed_length { return 0.05 * overlap }
  alongside = (sample.heading - @arms.heading(cell)).cos().powi(2)
  depth = min(1.0, 0.2 + overlap / 16.0)
  depth * (0.6 + 3.0 * alongside + 6.0 * (1.0 - @tangle).powi(3) + if is_coil { 3.0 } else { 0.0 })
}

// Crossings are welcome up to a number that the dial sets, and cost dearly after that. Those that
// are bunched round the web, or hidden by the name, earn nothing.
fn Surroundings.tangling(self, samples: [Sample]) -> F64 {
  var crossings = 0.0, on_show = 0.0, is_across = false
  for sample in samples {
    cell = cell_at(sample.disc.center)
    gap = @arms.gap(cell)
    if gap < -3.0 and not is_across {
      crossings += 1.0
      if sample.disc.center.distance(@hub) > 190.0 and @letters.gap(cell) > 20.0 { on_show += 1.0 }
    }

    is_across = gap < if is_across { sample.disc.radius } else { -3.0 }
  }

  welcome = 3.6 * @tangle
  fine = 200.0 + 3000.0 * (1.0 - @tangle).powi(8)
  fine * max(0.0, crossings - welcome) - (120.0 + 260.0 * @tangle) * min(on_show, welcome)
}

// A loop in the reach is part of the tangle, but a coil that runs into its own arm is a muddle.
fn Surroundings.self_crossing(self, samples: [Sample], reach_length: F64) -> F64 {
  var cost = 0.0
  for later, sample in samples {
    for earlier in 0..max(0, later - 5) {
      (a, b) = (sample.disc, samples[earlier].disc)
      (x, y, touch) = (a.center.x - b.center.x, a.center.y - b.center.y, a.radius + b.radius + 3.0)
      if x * x + y * y < touch * touch and F64(later - earlier) * spacing > 1.6 * touch {
        cost += if sample.along > reach_length {
          45.0
        } else {
          60.0 * (1.0 - @tangle).powi(2) + 6.0
        }

        break
      }
    }
  }

  cost
}

// The cost of a curve that doesn't end up at its coil, or that coils out of reach.
fn missing(curve: Curve, samples: [Sample]) -> F64 {
  from_center = samples[samples.size - 1].disc.center.distance(curve.gesture.center)
  30.0 * max(0.0, (from_center - curve.gesture.inner_radius).abs() - 4.0)
    + 5.0 * max(0.0, curve.gesture.center.distance(curve.root.spot) - reach)
}

// The cost of doing a job badly.
fn Surroundings.shirking(self, curve: Curve, samples: [Sample], job: Job) -> F64 {
  coil_start = samples.partition_point(sample => sample.along < curve.reach)
  match job {
    :hold(grip) => fumbling(samples, coil_start, grip)
    :clasp(letters, _) => @slipping(samples, coil_start, letters)
    :roam => -2.5 * curve.gesture.outer_radius
  }
}

// Nothing is worse than missing an object, and an arm that's still thick there would smother it.
fn fumbling(samples: [Sample], coil_start: Int, grip: Point) -> F64 {
  if samples[coil_start..].size < 2 { return missed_grip }
  coil = Arm { beads: samples[coil_start..].map(sample => sample.disc) }
  is_centered = coil.beads.all(bead => bead.center.distance(grip) > 9.0)
  45.0 * max(0.0, coil.beads[0].radius - 12.0)
    + if is_centered and is_coiled_round(coil, grip) { 0.0 } else { missed_grip }
}

// A coil clasps a letter by lying across its head or its foot. To be let in front, it has to keep
// off what's protected, all the way back to the last place where the arm was in the clear.
fn Surroundings.slipping(self, samples: [Sample], coil_start: Int, letters: Area) -> F64 {
  var on_letter = 0, on_protected = 0
  for at, sample in reverse samples {
    (disc, cell) = (sample.disc, cell_at(sample.disc.center))
    if @protected.any(area => inked_area(disc).overlaps(area)) {
      on_protected += 1
    } else if at < coil_start and min(@letters.gap(cell), @arms.gap(cell)) > disc.radius + 16.0 {
      break
    } else if @letters.gap(cell) < -6.0 and letters.distance(disc.center) == 0.0 {
      on_letter += 1
    }
  }

  if on_protected > 0 { return 700.0 + 25.0 * F64(on_protected) }
  if on_letter > 0 { -900.0 - 110.0 * F64(min(on_letter, 5)) } else { 0.0 }
}

// A slower and surer test of a hook, for an arm that may only move a little to find one. Its spine
// has to run over the name's ink, and keep off what's protected between two places in the clear.
pub fn Surroundings.is_hook(self, beads: [Disc], name: [Letter]) -> Bool {
  var over_name = List<Point>(), is_blocked = false
  for at, bead in beads {
    if covers_any(beads[at..at + 1], @protected) {
      is_blocked = true
    } else if @letters.gap(cell_at(bead.center)) < 0.0 {
      over_name.push(bead.center)
    } else if (is_blocked or not over_name.is_empty()) and @is_in_the_clear(beads, at) {
      if not is_blocked and are_on_ink(over_name, name) { return true }
      (over_name, is_blocked) = ([], false)
    }
  }

  not is_blocked and are_on_ink(over_name, name)
}

fn Surroundings.is_in_the_clear(self, beads: [Disc], at: Int) -> Bool {
  bead = beads[at]
  if @room_at(bead.center) < bead.radius + 9.0 { return false }
  for other_at, other in beads {
    if touches(bead, other) and has_doubled_back(bead, other, (at - other_at).abs()) {
      return false
    }
  }

  true
}

fn are_on_ink(spots: [Point], name: [Letter]) -> Bool {
  spots.count(
    spot => name.any(letter => letter.bounds.distance(spot) < 30.0 and letter.is_inked_at(spot))
  ) >= least_hook_beads
}
