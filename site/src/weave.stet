// Settles what passes over what. The arms are cut into stretches, which are painted one after
// another, with the letters and objects somewhere among them. A cut is only made where an arm
// touches nothing, so the upper arm can't change partway through a crossing.
import ./arm { Arm, ArmNumber, Arms, arm_count, bead_spacing }
import ./geometry { Area, Disc, Point, apart }

// Ink may spill this far beyond a stretch's beads, so anything that close is treated as touching.
pub const margin = 5.0

// A part of an arm, from one bead to a later one. The letters and objects are at height 0, and a
// stretch is in front of them if its height is above that.
pub data Stretch { arm: ArmNumber, from: Int, to: Int, height: Int }

// A request to end a stretch at a bead, and for the height that it should have.
pub data Wish { to: Int, height: Int }

// The lists are in the order in which they're painted.
pub data Weave { behind: List<Stretch>, in_front: List<Stretch> }

pub fn Weave.order(self) -> List<Stretch> { @behind + @in_front }

// Whether the stretch paints an arm from this bead to the next.
pub fn Stretch.paints(self, arm: Int, bead: Int) -> Bool { @arm == arm and @from <= bead < @to }

pub fn touches(a: Disc, b: Disc) -> Bool { a.gap(b) < margin }

// Beads of one arm always touch their neighbors. They only cross if the arm has had room to turn
// back between them.
pub fn has_doubled_back(a: Disc, b: Disc, beads_apart: Int) -> Bool {
  F64(beads_apart) * bead_spacing > 1.6 * (a.radius + b.radius + margin)
}

// Whether bead `at` of one arm crosses bead `other_at` of another arm, or of the same one.
pub fn crosses(arms: Arms, number: ArmNumber, at: Size, other: ArmNumber, other_at: Size) -> Bool {
  claim result == lies_on(arms, number, at, other, other_at)

  (a, b) = (arms[number].beads[at], arms[other].beads[other_at])
  touches(a, b) and (number != other or has_doubled_back(a, b, (Int(at) - other_at).abs()))
}

// The claims have their own measures and README.md's numbers, so a slip above can't change both.
spec fn lies_on(arms: Arms, number: ArmNumber, at: Size, other: ArmNumber, other_at: Size) -> Bool {
  (a, b) = (arms[number].beads[at], arms[other].beads[other_at])
  apart(a.center, b.center) - a.radius - b.radius < 5.0
    and (number != other
      or F64((Int(at) - other_at).abs()) * 4.0 > 1.6 * (a.radius + b.radius + 5.0))
}

pub spec fn is_in_crossing(arms: Arms, number: ArmNumber, at: Size) -> Bool {
  any other in 0..arm_count {
    any other_at in 0..arms[other].beads.size { lies_on(arms, number, at, other, other_at) }
  }
}

fn is_clear(arms: Arms, number: ArmNumber, at: Size) -> Bool {
  proved require at < arms[number].beads.size

  claim result == not is_in_crossing(arms, number, at)

  for other in 0..arm_count {
    for other_at in 0..arms[other].beads.size {
      if crosses(arms, number, at, other, other_at) { return false }
    }
  }

  true
}

// The square that all of a bead's ink stays in.
pub fn inked_area(bead: Disc) -> Area {
  Area.around(bead.center, bead.radius + margin, bead.radius + margin)
}

pub fn covers_any(beads: [Disc], protected: [Area]) -> Bool {
  beads.any(bead => protected.any(area => inked_area(bead).overlaps(area)))
}

// A stretch lies on its arm, and it starts and stops either at the arm's ends or in the clear.
pub spec fn is_cut_cleanly(stretch: Stretch, arms: Arms) -> Bool {
  last = arms[stretch.arm].last()
  0 <= stretch.from < stretch.to <= last
    and (stretch.from == 0 or not is_in_crossing(arms, stretch.arm, stretch.from))
    and (stretch.to == last or not is_in_crossing(arms, stretch.arm, stretch.to))
}

// Whether the area is within 5 units of the square round the bead.
spec fn comes_near(bead: Disc, area: Area) -> Bool {
  span = bead.radius + 5.0
  area.left <= bead.center.x + span
    and bead.center.x - span <= area.right
    and area.top <= bead.center.y + span
    and bead.center.y - span <= area.bottom
}

pub spec fn spares_letters(stretch: Stretch, arms: Arms, protected: [Area]) -> Bool {
  every at in stretch.from..=stretch.to {
    every area in protected { not comes_near(arms[stretch.arm].beads[at], area) }
  }
}

pub spec fn paints_each_arm_once(stretches: [Stretch], arms: Arms) -> Bool {
  every number in 0..arm_count {
    every at in 0..arms[number].last() {
      stretches.count(stretch => stretch.paints(number, at)) == 1
    }
  }
}

spec fn is_sound(stretch: Stretch, arms: Arms, protected: [Area]) -> Bool {
  is_cut_cleanly(stretch, arms)
    and (stretch.height <= 0 or spares_letters(stretch, arms, protected))
}

// Whether the stretches paint one arm once from its root to bead `to`, and paint nothing else.
spec fn paint_once(stretches: [Stretch], number: ArmNumber, to: Int) -> Bool {
  every other: Int, at: Int {
    stretches.count(stretch => stretch.paints(other, at))
      == if other == number and 0 <= at < to { 1 } else { 0 }
  }
}

// Follows the wishes for each arm as far as the rules allow.
pub fn weave(arms: Arms, protected: [Area], wishes: [List<Wish>]) -> Weave {
  require wishes.size == arm_count

  claim every stretch in result.behind + result.in_front { is_cut_cleanly(stretch, arms) }
  claim every stretch in result.in_front { spares_letters(stretch, arms, protected) }

  // Whatever paints an arm on its way into a crossing paints it on its way out too.
  claim every stretch in result.behind + result.in_front {
    every at in 1..arms[stretch.arm].last() {
      if is_in_crossing(arms, stretch.arm, at) {
        stretch.paints(stretch.arm, at - 1) == stretch.paints(stretch.arm, at)
      }
    }
  }

  claim paints_each_arm_once(result.behind + result.in_front, arms)

  var stretches = List<Stretch>()
  for number in 0..arm_count {
    invariant every stretch in stretches { is_sound(stretch, arms, protected) }
    invariant every other in 0..arm_count {
      every at in 0..arms[other].last() {
        stretches.count(stretch => stretch.paints(other, at)) == if other < number { 1 } else { 0 }
      }
    }

    stretches.append(cut(arms, number, protected, wishes[number]))
  }

  stretches.sort_by(stretch => stretch.height)
  letters_at = stretches.find_where(stretch => stretch.height > 0) else stretches.size
  prove stretches[..letters_at] + stretches[letters_at..] == stretches
  Weave { behind: stretches[..letters_at], in_front: stretches[letters_at..] }
}

fn cut(arms: Arms, number: ArmNumber, protected: [Area], wishes: [Wish]) -> List<Stretch> {
  claim every stretch in result { is_sound(stretch, arms, protected) }
  claim paint_once(result, number, arms[number].last())

  arm = arms[number]
  var stretches = List<Stretch>(), from = 0
  for wish in wishes {
    invariant 0 <= from < arm.last() and (from == 0 or not is_in_crossing(arms, number, from))
    invariant paint_once(stretches, number, from)

    if from < wish.to < arm.last() and is_clear(arms, number, wish.to) {
      stretches.push(kept_off(protected, arms, Stretch {
        arm: number,
        from,
        to: wish.to,
        height: wish.height,
      }))

      from = wish.to
    }
  }

  height = wishes.last()?.height else 0
  stretches.push(kept_off(protected, arms, Stretch { arm: number, from, to: arm.last(), height }))
  stretches
}

// Sends the stretch behind the letters if it would hide a protected part of one.
fn kept_off(protected: [Area], arms: Arms, stretch: Stretch) -> Stretch {
  claim result == Stretch { ..stretch, height: result.height }
  claim result.height <= 0 or spares_letters(result, arms, protected)

  if not covers_any(arms[stretch.arm].beads[stretch.from..stretch.to + 1], protected) {
    return stretch
  }

  Stretch { ..stretch, height: min(stretch.height, 0) }
}
