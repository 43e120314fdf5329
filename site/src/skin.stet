// Works out the surface of each arm: how far its suckers have rolled into view, and where it lies
// in shadow.
import ./arm { Arm, bead_spacing }
import ./geometry { Disc, Point, point, wrapped }
import ./octopus { Octopus }
import ./paths { direction_at }
import ./weave { Stretch, has_doubled_back }

// The direction in which shadows fall. It's flipped with the octopus, for a true mirror image.
const shadow_side = point(0.6, 0.8)

const shadow_length = 20.0

// The skin is plain near the root, so that it runs into the web without a seam.
const plain_length = 70.0

// A slice through an arm at one of its beads.
pub data Section {
  center: Point,
  along: Point,
  radius: F64,
  // From -1, where the suckers show fully on the left, through 0 to 1, where they do on the right.
  roll: F64,
  // How dark each edge is, from 0 to 1.
  left_dark: F64,
  right_dark: F64,
  // How much of the skin's pattern shows, from 0 at the root to 1.
  pattern: F64,
}

// `suckers` has the beads at which they grow.
pub data Skin { sections: List<Section>, suckers: List<Int> }

pub fn sucker_radius(arm_radius: F64) -> F64 { 0.27 * arm_radius + 1.1 }

pub fn skins_of(octopus: Octopus) -> List<Skin> {
  shadow_way = shadow_side.faced(octopus.layout.is_flipped)
  var skins = octopus.arms.map(arm => skin_of(arm, shadow_way: shadow_way))
  order = octopus.weave.order()
  for at, lower in order {
    for upper in order[at + 1..] {
      cast_shadow(edit skins[lower.arm], lower, octopus.arms[upper.arm], upper, shadow_way)
    }
  }

  skins
}

pub fn skin_of(arm: Arm, shadow_way: Point = shadow_side) -> Skin {
  spine = arm.beads.map(bead => bead.center)
  directions = List.filled_by(spine.size, at => direction_at(spine, at))
  sections = List.filled_by(spine.size, at => {
    pattern = ((F64(at) - 2.0) * bead_spacing / plain_length).clamp(0.0, 1.0)
    facing = directions[at].right().dot(shadow_way)
    Section {
      center: spine[at],
      along: directions[at],
      radius: arm.beads[at].radius,
      roll: pattern * (bend_near(directions, at) * 215.0).tanh(),
      left_dark: edge_dark(-facing, pattern),
      right_dark: edge_dark(facing, pattern),
      pattern,
    }
  })

  Skin { suckers: sucker_places(sections, directions), sections }
}

// `facing` is 1 for an edge that's turned right away from the light. Every root has the same shade,
// which the creases of the web carry on.
fn edge_dark(facing: F64, pattern: F64) -> F64 {
  pattern * max(0.14, 0.3 + 0.3 * facing) + (1.0 - pattern) * 0.4
}

// The mean curvature round a bead, which is positive where the arm turns to its right.
fn bend_near(directions: [Point], at: Int, span: Int = 16) -> F64 {
  (from, to) = (max(0, at - span), min(directions.size - 1, at + span))
  var turn = 0.0
  for step in from..to {
    turn += wrapped(directions[step + 1].angle() - directions[step].angle())
  }

  turn / (F64(to - from) * bead_spacing)
}

// The suckers are on the inside of a bend, which is shorter, so they're spaced along that side.
fn sucker_places(sections: [Section], directions: [Point]) -> List<Int> {
  var places = List<Int>(), since = 0.0
  for at, section in sections {
    squeeze = bend_near(directions, at, span: 1).abs() * section.radius * 0.6
    since += bead_spacing * max(0.3, 1.0 - squeeze)
    if since >= 2.0 * sucker_radius(section.radius) + 0.5 {
      places.push(at)
      since = 0.0
    }
  }

  places
}

fn cast_shadow(edit skin: Skin, lower: Stretch, upper_arm: Arm, upper: Stretch, shadow_way: Point) {
  for at in lower.from..=lower.to {
    edit section = skin.sections[at]
    here = Disc { center: section.center, radius: section.radius }
    for upper_at in upper.from..=upper.to {
      bead = upper_arm.beads[upper_at]
      if here.gap(bead) > shadow_length { continue }
      if lower.arm == upper.arm
          and not has_doubled_back(here.grown(shadow_length), bead, (at - upper_at).abs()) {
        continue
      }

      side = section.along.right() * (0.5 * section.radius)
      section.left_dark =
        max(section.left_dark, section.pattern * darkness(section.center - side, bead, shadow_way))
      section.right_dark =
        max(section.right_dark, section.pattern * darkness(section.center + side, bead, shadow_way))
    }
  }
}

fn darkness(spot: Point, bead: Disc, shadow_way: Point) -> F64 {
  gap = spot.distance(bead.center + shadow_way * 4.0) - bead.radius
  (1.15 - gap / shadow_length).clamp(0.0, 1.0)
}

// The skin as it is when the arm has grown to a share of its length. It's a whole arm in small, and
// lies within the full one, so the rules hold while it grows too.
pub fn Skin.grown_to(self, share: F64) -> Skin {
  last = @sections.size - 1
  tip = (F64(last) * share).to_int_clamped(min(6, last), last)
  Skin {
    sections: List.filled_by(tip + 1, at => Section {
      ..@sections[at],
      radius: @sections[at * last / tip].radius,
    }),
    suckers: @suckers.filter(at => at < tip),
  }
}
