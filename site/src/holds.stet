// Decides which arm holds each object. The search that grows the arms only aims them. An object
// counts as held once this file has seen an arm coiled round it.
import ./arm { Arm, ArmNumber, Arms, arm_count }
import ./geometry { Point }

// How far from its root an arm can take hold of something.
pub const reach = 450.0

// How closely an arm has to pass an object to be part of the grip.
const grip_radius = 64.0

pub type Hold = held(arm: ArmNumber) | too_far | no_way_through

pub fn can_reach(root: Point, object: Point) -> Bool { root.distance(object) <= reach }

// Whether the arm passes close to the object on all four sides, and ends there.
pub fn is_coiled_round(arm: Arm, object: Point) -> Bool {
  near = arm.beads.map(bead => bead.center - object).filter(step => step.length() <= grip_radius)
  arm.tip().distance(object) <= grip_radius
    and near.any(step => step.x > step.y.abs())
    and near.any(step => -step.x > step.y.abs())
    and near.any(step => step.y > step.x.abs())
    and near.any(step => -step.y > step.x.abs())
}

pub fn can_hold(arm: Arm, object: Point) -> Bool {
  can_reach(arm.root(), object) and is_coiled_round(arm, object)
}

// Whether `hold` is a true account of the object, given what all the objects were told.
pub spec fn is_true_of(hold: Hold, object: Point, arms: Arms, holds: [Hold]) -> Bool {
  match hold {
    :held(number) =>
      arms[number].root().distance(object) <= reach and is_coiled_round(arms[number], object)
    :too_far => every arm in arms { not (arm.root().distance(object) <= reach) }
    :no_way_through => (any arm in arms { arm.root().distance(object) <= reach })
      and every number in 0..arm_count {
        holds.has(:held(number)) or not can_hold(arms[number], object)
      }
  }
}

pub spec fn no_arm_holds_two(holds: [Hold]) -> Bool {
  every later in 0..holds.size {
    every earlier in 0..later {
      holds[later] is not :held(_) or holds[earlier] != holds[later]
    }
  }
}

pub fn assign(arms: Arms, objects: [Point]) -> List<Hold> {
  claim result.size == objects.size
  claim every at in 0..objects.size { is_true_of(result[at], objects[at], arms, result) }
  claim no_arm_holds_two(result)

  var holds = List<Hold>()
  for object in objects { holds.push(hold_for(object, arms, holds)) }
  holds
}

fn hold_for(object: Point, arms: Arms, taken: [Hold]) -> Hold {
  for number in 0..arm_count {
    if not taken.has(:held(number)) and can_hold(arms[number], object) { return :held(number) }
  }

  if arms.any(arm => can_reach(arm.root(), object)) { :no_way_through } else { :too_far }
}
