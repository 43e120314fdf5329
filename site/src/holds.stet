// Decides which arm holds each object. The search that grows the arms only aims them. An object
// counts as held once this file has seen an arm coiled round it.
import ./arm { Arm, ArmNumber, Arms, arm_count }
import ./geometry { Point, apart }

// How far from its root an arm can take hold of something.
pub const reach = 450.0

// How closely an arm has to pass an object to be part of the grip.
const grip_radius = 64.0

// `no_room` is for an object that's left off the picture, so it's never true of one that's in it.
pub type Hold = held(arm: ArmNumber) | too_far | no_way_through | no_room

pub fn can_reach(root: Point, object: Point) -> Bool { root.distance(object) <= reach }

// Whether the arm passes close to the object on all four sides, and ends there.
pub fn is_coiled_round(arm: Arm, object: Point) -> Bool {
  claim result == grips(arm, object)

  near = arm.beads.map(bead => bead.center - object).filter(step => step.length() <= grip_radius)
  arm.tip().distance(object) <= grip_radius
    and near.any(step => step.x > step.y.abs())
    and near.any(step => -step.x > step.y.abs())
    and near.any(step => step.y > step.x.abs())
    and near.any(step => -step.y > step.x.abs())
}

pub fn can_hold(arm: Arm, object: Point) -> Bool {
  can_reach(arm.root(), object) and is_coiled_round(arm, object)
}

// The claims have their own measures and README.md's numbers, so a slip above can't change both.
spec fn is_in_reach(arm: Arm, object: Point) -> Bool { apart(arm.beads[0].center, object) <= 450.0 }

spec fn is_close(spot: Point, object: Point) -> Bool { apart(spot, object) <= 64.0 }

spec fn grips(arm: Arm, object: Point) -> Bool {
  is_close(arm.beads[arm.beads.size - 1].center, object)
    and passes(arm, object, :left)
    and passes(arm, object, :right)
    and passes(arm, object, :above)
    and passes(arm, object, :below)
}

type Side = left | right | above | below

spec fn passes(arm: Arm, object: Point, side: Side) -> Bool {
  any bead in arm.beads {
    is_close(bead.center, object) and is_beside(bead.center, object, side)
  }
}

// The diagonals through an object part its four sides.
spec fn is_beside(spot: Point, object: Point, side: Side) -> Bool {
  (across, down) = (spot.x - object.x, spot.y - object.y)
  match side {
    :left => -across > down.abs()
    :right => across > down.abs()
    :above => -down > across.abs()
    :below => down > across.abs()
  }
}

// Whether `hold` is a true account of the object, given what all the objects were told.
pub spec fn is_true_of(hold: Hold, object: Point, arms: Arms, holds: [Hold]) -> Bool {
  match hold {
    :held(number) => is_in_reach(arms[number], object) and grips(arms[number], object)
    :too_far => every arm in arms { not is_in_reach(arm, object) }
    :no_way_through => (any arm in arms { is_in_reach(arm, object) })
      and every number in 0..arm_count {
        holds.has(:held(number))
          or not (is_in_reach(arms[number], object) and grips(arms[number], object))
      }
    :no_room => false
  }
}

pub spec fn no_arm_holds_two(holds: [Hold]) -> Bool {
  every later in 0..holds.size {
    every earlier in 0..later {
      holds[later] is not :held(_) or holds[earlier] != holds[later]
    }
  }
}

pub fn assign(arms: Arms, objects: [Point]) -> List<Hold> {
  claim result.size == objects.size
  claim every at in 0..objects.size { is_true_of(result[at], objects[at], arms, result) }
  claim no_arm_holds_two(result)

  var holds = List<Hold>()
  for done, object in objects {
    invariant holds.size == done and no_arm_holds_two(holds)

    // A verdict stays true as later objects take their arms.
    invariant every at in 0..done { is_true_of(holds[at], objects[at], arms, holds) }

    holds.push(hold_for(object, arms, holds))
  }

  holds
}

fn hold_for(object: Point, arms: Arms, taken: [Hold]) -> Hold {
  claim is_true_of(result, object, arms, taken)
  claim result is not :held(_) or not taken.has(result)

  for number in 0..arm_count {
    if not taken.has(:held(number)) and can_hold(arms[number], object) { return :held(number) }
  }

  if arms.any(arm => can_reach(arm.root(), object)) { :no_way_through } else { :too_far }
}
