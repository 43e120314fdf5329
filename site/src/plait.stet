// Proposes where to cut the arms and how high each part should lie, so that an arm goes over, then
// under, then over. These are only wishes, and weave.stet has the last word.
import ./arm { ArmNumber, Arms, all_arms }
import ./geometry { Area, Disc }
import ./layout { Layout }
import ./lettering { Letter }
import ./weave { Stretch, Weave, Wish, covers_any, crosses, touches }

const lowest = -3
const highest = 4
const thickest_grip = 17.0

// About a lap of a wide coil.
const end_beads = 80

const settling_rounds = 3

// All that the arms are woven among. `solids` cover the letters, the objects and the ribbon.
pub data Scenery { solids: List<Disc>, protected: List<Area>, letters: [Letter], ribbon: [Disc] }

pub fn Scenery.of(layout: Layout) -> Scenery {
  Scenery {
    solids: layout.solids(),
    protected: layout.protected(),
    letters: layout.letters,
    ribbon: layout.ribbon?.solid else [],
  }
}

// What a bead touches: a bead of an arm, or else a letter, an object or the ribbon.
type Contact = bead(arm: ArmNumber, at: Int) | solid

// `meets` has the positions of the parts that this one crosses, in order, with none for a solid.
// `kept` has those that it crossed before a flip too, and whether it was on top.
data Part {
  arm: ArmNumber,
  from: Int,
  to: Int,
  ceiling: Int,
  height: Int = 0,
  is_grip: Bool = false,
  meets: List<Int?> = [],
  kept: List<(Int, Bool)> = [],
}

pub fn plait(arms: Arms, scenery: Scenery) -> List<List<Wish>> {
  var parts = cut_up(arms, all_contacts(arms, scenery.solids), scenery)
  settle_all(edit parts)
  wishes_of(parts)
}

// Plaits arms that have been flipped. They cross as they did `before`, so far as the lettering
// allows.
pub fn plait_again(arms: Arms, scenery: Scenery, before: Weave) -> List<List<Wish>> {
  (contacts, earlier) = (all_contacts(arms, scenery.solids), before.order())
  var parts = cut_up(arms, contacts, scenery)
  for at in 0..parts.size {
    parts[at].kept = earlier_crossings(parts[at], parts, contacts[parts[at].arm], earlier)
    parts[at].height = earlier_height(parts[at], earlier)
  }

  // With no lettering, a flip gives no cause to change any height.
  if not scenery.protected.is_empty() { settle_all(edit parts) }
  wishes_of(parts)
}

fn wishes_of(parts: [Part]) -> List<List<Wish>> {
  all_arms.map(arm => parts
    .filter(part => part.arm == arm)
    .map(part => Wish { to: part.to, height: part.height }))
}

// The parts of all the arms, each at height 0.
fn cut_up(arms: Arms, contacts: [List<List<Contact>>], scenery: Scenery) -> List<Part> {
  var parts = List<Part>()
  for arm in all_arms {
    var own = parts_of(arms[arm].beads, arm, contacts[arm], scenery)
    mark_grip(edit own, arms[arm].beads, scenery.solids)
    mark_curl(edit own, arms[arm].beads, scenery.ribbon)
    parts.append(own)
  }

  for at in 0..parts.size {
    parts[at].meets = meetings(parts[at], parts, contacts[parts[at].arm])
  }

  parts
}

// What each bead of each arm touches.
fn all_contacts(arms: Arms, solids: [Disc]) -> List<List<List<Contact>>> {
  all_arms.map(
    arm => List.filled_by(arms[arm].beads.size, at => contacts_of(arms, arm, at, solids))
  )
}

fn contacts_of(arms: Arms, arm: ArmNumber, at: Size, solids: [Disc]) -> List<Contact> {
  var contacts = List<Contact>()
  if solids.any(solid => touches(arms[arm].beads[at], solid)) { contacts.push(:solid) }
  for other in all_arms {
    for other_at in 0..arms[other].beads.size {
      if crosses(arms, arm, at, other, other_at) { contacts.push(:bead(other, other_at)) }
    }
  }

  contacts
}

// Cuts an arm in each clear run that lies between two busy ones.
fn parts_of(
  beads: [Disc],
  arm: ArmNumber,
  contacts: [List<Contact>],
  scenery: Scenery,
) -> List<Part> {
  var cuts: List<Int> = [0], last_busy = 0
  for at in 1..beads.size {
    if contacts[at].is_empty() and not covers_any(beads[at..at + 1], scenery.protected) { continue }
    if place_to_cut(beads, last_busy, at, scenery.letters) is some(cut) { cuts.push(cut) }
    last_busy = at
  }

  cuts.push(beads.size - 1)
  List.filled_by(cuts.size - 1, at => {
    (from, to) = (cuts[at], cuts[at + 1])
    Part {
      arm,
      from,
      to,
      ceiling: if covers_any(beads[from..to + 1], scenery.protected) { 0 } else { highest },
    }
  })
}

// The bead that's nearest halfway between two others, of those that are off the name. A letter's
// serifs and rim stand out from its solid, and would show through a cut that lay on them.
fn place_to_cut(beads: [Disc], after: Int, before: Int, letters: [Letter]) -> Int? {
  List
    .filled_by(before - after - 1, step => after + 1 + step)
    .sorted_by(at => (at - (after + before) / 2).abs())
    .first_where(at => not letters.any(letter => letter.is_under(beads[at])))
}

fn meetings(part: Part, parts: [Part], contacts: [List<Contact>]) -> List<Int?> {
  var met = List<Int?>()
  for touched in contacts[part.from..part.to + 1] {
    for contact in touched {
      other = match contact {
        :solid => none
        :bead(arm, at) => part_with(parts, arm, at)
      }

      if not met.has(other) { met.push(other) }
    }
  }

  met
}

fn part_with(parts: [Part], arm: ArmNumber, at: Int) -> Int? {
  parts.find_where(it => it.arm == arm and it.from <= at <= it.to)
}

fn earlier_height(part: Part, earlier: [Stretch]) -> Int {
  stretch = earlier.first_where(it => it.paints(part.arm, (part.from + part.to) / 2))
  min(stretch?.height else 0, part.ceiling)
}

fn earlier_crossings(
  part: Part,
  parts: [Part],
  contacts: [List<Contact>],
  earlier: [Stretch],
) -> List<(Int, Bool)> {
  var kept = List<(Int, Bool)>()
  for at in part.from..=part.to {
    ours = earlier.find_where(it => it.paints(part.arm, at)) else continue
    for contact in contacts[at] {
      :bead(arm, other_at) = contact else continue
      other = part_with(parts, arm, other_at) else continue
      if kept.any(it => it.0 == other) { continue }
      theirs = earlier.find_where(it => it.paints(arm, other_at)) else continue
      kept.push((other, ours > theirs))
    }
  }

  kept
}

fn settle_all(edit parts: List<Part>) {
  for _ in 0..settling_rounds {
    for at in 0..parts.size { settle(edit parts, at) }
  }
}

// Gives one part the height that's best while the others stay as they are.
fn settle(edit parts: List<Part>, at: Int) {
  var best = parts[at].height, best_merit = merit(parts)
  for height in lowest..=parts[at].ceiling {
    parts[at].height = height
    if merit(parts) > best_merit { (best, best_merit) = (height, merit(parts)) }
  }

  parts[at].height = best
}

// Each change between over and under counts. So does passing behind a solid, except that an arm's
// grip should be in front of what it holds. A crossing that a flip leaves as it was counts too.
fn merit(parts: [Part]) -> Int {
  var total = 0, was_over: Bool? = none
  for at, part in parts {
    if part.from == 0 { was_over = none }
    for met in part.meets {
      is_over = match met {
        some(other) => (part.height, at) > (parts[other].height, other)
        none => part.height > 0
      }

      if was_over == (not is_over) { total += 2 }
      if met is none and is_over == part.is_grip {
        total += if is_over { 12 } else { 1 }
      }

      was_over = is_over
    }

    for (other, was_on_top) in part.kept {
      if was_on_top == ((part.height, at) > (parts[other].height, other)) { total += 4 }
    }
  }

  total
}

// Marks the slender part of an arm that lies farthest across a solid, and is allowed in front.
fn mark_grip(edit parts: List<Part>, beads: [Disc], solids: [Disc]) {
  var grip: Int? = none, most = 1
  for at, part in parts {
    across = beads[part.from..part.to].count(bead => {
      bead.radius < thickest_grip and solids.any(solid => solid.gap(bead) < -bead.radius)
    })

    if part.ceiling > 0 and across >= most { (grip, most) = (at, across) }
  }

  if grip is some(at) { parts[at].is_grip = true }
}

// The end of an arm grips the ribbon wherever it's allowed to, so that it isn't lost behind it.
fn mark_curl(edit parts: List<Part>, beads: [Disc], ribbon: [Disc]) {
  for edit part in parts {
    end = beads[min(max(part.from, beads.size - end_beads), part.to)..part.to]
    if part.ceiling > 0 and end.any(bead => ribbon.any(disc => touches(bead, disc))) {
      part.is_grip = true
    }
  }
}
