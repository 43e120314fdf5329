// Says how good a curve would look among its neighbors. This is all a matter of taste, and no rule
// depends on it. The weights were tuned by eye, and are mostly per unit of an arm's length.
import ./body { head_of, hub_radius }
import ./field { Field, cell_at }
import ./geometry { Area, Point }
import ./holds { reach }
import ./jobs { Job }
import ./layout { Layout }
import ./lettering { middle_of }
import ./spiral { Curve, Sample }
import ./weave { inked_area }

const spacing = 11.0

// An arm is packed in among the others for this far from its root.
const packed_length = 60.0

// `tangle` is from 0 to 1.
pub data Surroundings {
  hub: Point,
  walls: Field,
  letters: Field,
  objects: Field,
  arms: Field,
  tangle: F64,
}

pub fn Surroundings.of(layout: Layout, tangle: F64) -> Surroundings {
  var walls = Field.inside(layout.outline)
  for disc in head_of(layout.hub) { walls.add(disc) }
  Surroundings {
    hub: layout.hub,
    walls,
    letters: Field.of(layout.letters.flat_map(letter => letter.solid)),
    objects: Field.of(layout.props.flat_map(prop => prop.solid())),
    arms: Field(),
    tangle,
  }
}

// The distance from a spot to the nearest thing of any kind.
pub fn Surroundings.room_at(self, spot: Point) -> F64 {
  cell = cell_at(spot)
  min(min(@walls.gap(cell), @arms.gap(cell)), min(@letters.gap(cell), @objects.gap(cell)))
}

// Lower is better.
pub fn Surroundings.cost(self, curve: Curve, job: Job) -> F64 {
  samples = curve.samples(spacing)
  var per_length = 0.0
  for sample in samples {
    is_coil = sample.along > curve.reach
    per_length += awkwardness(sample, is_coil)
      + @trespass(sample, job, is_coil)
      + @crowding(sample, is_coil)
      - 0.016 * (@room_at(sample.disc.center) - sample.disc.radius).clamp(0.0, 55.0)
  }

  spacing * per_length
    + @tangling(samples)
    + @self_crossing(samples, curve.reach)
    + missing(curve, samples)
    + shirking(curve, samples, job)
    + 0.002 * (curve.length() - 700.0).powi(2)
}

// A thick arm can't bend sharply, and a straight one looks stiff.
fn awkwardness(sample: Sample, is_coil: Bool) -> F64 {
  bend = sample.bend.abs()
  pinch = 60.0 * max(0.0, bend * sample.disc.radius - 0.42)
  if is_coil { return 0.3 * pinch }
  pinch + 1500.0 * bend * bend + 0.6 * max(0.0, 1.0 - bend * 180.0)
}

// The cost of running into the frame, the body, an object or the name.
fn Surroundings.trespass(self, sample: Sample, job: Job, is_coil: Bool) -> F64 {
  (spot, radius) = (sample.disc.center, sample.disc.radius)
  cell = cell_at(spot)
  var cost = 0.0
  if sample.along > packed_length {
    wall = min(@walls.gap(cell), spot.distance(@hub) - hub_radius - 10.0) - radius - 9.0
    if wall < 0.0 { cost += 6.0 - 4.0 * wall }
  }

  is_own_grip = job is :hold(grip) and spot.distance(grip) < 56.0
  if @objects.gap(cell) < radius + 5.0 and not is_own_grip {
    cost += if is_coil { 6.0 } else { 4.0 }
  }

  if @letters.gap(cell) < radius and not (is_coil and job is :clasp(_)) {
    cost += if is_coil { 5.0 } else { 0.35 }
  }

  cost
}

// Arms should cross squarely and get clear again, and should leave one another's coils in view.
fn Surroundings.crowding(self, sample: Sample, is_coil: Bool) -> F64 {
  cell = cell_at(sample.disc.center)
  overlap = sample.disc.radius + 7.0 - @arms.gap(cell)
  if overlap <= 0.0 { return 0.0 }
  if sample.along < packed_length { return 0.05 * overlap }
  alongside = (sample.heading - @arms.heading(cell)).cos().powi(2)
  depth = min(1.0, 0.2 + overlap / 16.0)
  depth * (0.3 + 3.0 * alongside + 6.0 * (1.0 - @tangle).powi(3) + if is_coil { 3.0 } else { 0.0 })
}

// Crossings are welcome up to a number that the dial sets, and cost dearly after that.
fn Surroundings.tangling(self, samples: [Sample]) -> F64 {
  var crossings = 0.0, is_across = false
  for sample in samples {
    gap = @arms.gap(cell_at(sample.disc.center))
    if gap < -3.0 and not is_across { crossings += 1.0 }
    is_across = gap < if is_across { sample.disc.radius } else { -3.0 }
  }

  welcome = 3.6 * @tangle
  200.0 * max(0.0, crossings - welcome) - (60.0 + 140.0 * @tangle) * min(crossings, welcome)
}

// A loop in the reach is part of the tangle, but a coil that runs into its own arm is a muddle.
fn Surroundings.self_crossing(self, samples: [Sample], reach_length: F64) -> F64 {
  var cost = 0.0
  for later, sample in samples {
    for earlier in 0..max(0, later - 5) {
      (a, b) = (sample.disc, samples[earlier].disc)
      (x, y, touch) = (a.center.x - b.center.x, a.center.y - b.center.y, a.radius + b.radius + 3.0)
      if x * x + y * y < touch * touch and F64(later - earlier) * spacing > 1.6 * touch {
        cost += if sample.along > reach_length {
          45.0
        } else {
          60.0 * (1.0 - @tangle).powi(2) + 6.0
        }

        break
      }
    }
  }

  cost
}

// The cost of a curve that doesn't end up at its coil, or that coils out of reach.
fn missing(curve: Curve, samples: [Sample]) -> F64 {
  from_center = samples[samples.size - 1].disc.center.distance(curve.gesture.center)
  30.0 * max(0.0, (from_center - curve.gesture.inner_radius).abs() - 4.0)
    + 5.0 * max(0.0, curve.gesture.center.distance(curve.root.spot) - reach)
}

// The cost of doing a job badly.
fn shirking(curve: Curve, samples: [Sample], job: Job) -> F64 {
  match job {
    :hold(_) => 0.0
    :clasp(letter) => slipping(samples.filter(sample => sample.along > curve.reach - 30.0), letter)
    :roam => -2.5 * curve.gesture.outer_radius
  }
}

// A coil clasps a letter by lying across its head or its foot. If it strayed onto the middle, it
// would be sent behind.
fn slipping(coil: [Sample], letter: Area) -> F64 {
  on_letter = coil.count(sample => letter.has(sample.disc.center))
  on_middle = coil.count(sample => {
    band = Area { ..middle_of(letter), left: 0, right: 1000 }
    inked_area(sample.disc).overlaps(band)
  })

  160.0 * F64(on_middle) - 110.0 * F64(min(on_letter, 6))
}
