// An arm is a string of beads that runs from its root to its tip. Its ink keeps close to those
// beads, so the rules can judge the beads and never look at the drawing.
import ./geometry { Disc, Point }

pub const arm_count = 8

// The distance from the center of one bead to the next.
pub const bead_spacing = 4.0

pub type ArmNumber = Int where 0 <= it < arm_count
pub const all_arms: List<ArmNumber> = [0, 1, 2, 3, 4, 5, 6, 7]

pub type Beads = List<Disc> where it.size >= 2
pub data Arm { beads: Beads }

// No octopus can be made with any other number of arms.
pub type Arms = List<Arm> where it.size == arm_count

// People count the arms from 1, starting on the left, or on the right of a flipped octopus.
pub fn shown_number(number: ArmNumber) -> Text { "{number + 1}" }

pub fn Arm.root(self) -> Point { @beads[0].center }
pub fn Arm.tip(self) -> Point { @beads[@last()].center }
pub fn Arm.last(self) -> Int { @beads.size - 1 }
