// Checks that a flipped octopus is the same octopus. Other files check that it keeps the rules.
import ./design { Item, Spot }
import ./draw_name { draw_name }
import ./draw_ribbon { draw_ribbon }
import ./geometry { Area, point }
import ./layout { lay_out }
import ./legibility { hooks_over_name }
import ./marks { Mark }
import ./paths { Line }
import ./picture { Picture }
import ./samples {
  any_scene, any_with_a_motto, flipped_almost_out_of_reach, flipped_into_reach,
  flipped_onto_the_name, once_sunk_by_a_flip,
}

// The numbers of the arms that aren't the mirror image of what they were, bead for bead.
fn changed_arms(before: Octopus, after: Octopus) -> List<ArmNumber> {
  all_arms.filter(number => {
    (ours, theirs) = (before.arms[number].beads, after.arms[number].beads)
    ours.size != theirs.size or List.filled_by(ours.size, at => Int(at)).any(at => {
      expected = point(1000.0 - ours[at].center.x, ours[at].center.y)
      theirs[at].center.distance(expected) > 1e-6 or theirs[at].radius != ours[at].radius
    })
  })
}

// A circle is drawn from its right side, so its corners differ from its mirror image's by a little.
fn mirrors(line: Line, other: Line) -> Bool {
  (a, b) = (Area.enclosing(line), Area.enclosing(other))
  line.size == other.size
    and [
      a.left + b.right - 1000.0,
      a.right + b.left - 1000.0,
      a.top - b.top,
      a.bottom - b.bottom,
    ].all(error => error.abs() < 0.2)
}

fn is_mirror_image(before: [Mark], after: [Mark]) -> Bool {
  if before.size != after.size { return false }
  for at, mark in before {
    other = after[at]
    if (mark.tone, mark.pen, mark.lines.size) != (other.tone, other.pen, other.lines.size) {
      return false
    }

    if not mark.lines.all(line => other.lines.any(it => mirrors(line, it))) { return false }
  }

  true
}

test "with no lettering, every mark of a flipped picture is the mirror image of what it was" {
  set_time_limit(3m)
  scene = Scene {
    ..each([Scene {}, once_sunk_by_a_flip] + List.filled_by(24, any_scene)),
    name: "",
  }

  (before, after) = (Picture.of(scene), Picture.of(scene.flipped()))
  expect changed_arms(before.octopus, after.octopus) == []
  expect after.octopus.holds == before.octopus.holds
  expect is_mirror_image(before.marks(:vermilion, :waves), after.marks(:vermilion, :waves))
}

test "Nina's arms have the same curls when they're flipped, and her lettering stays" {
  scene = Scene { name: "Nina", motto: "Hold fast" }
  (before, after) = (Octopus(scene), Picture.of(scene.flipped()))
  expect changed_arms(before, after.octopus) == [] and after.octopus.holds == before.holds
  lettering = draw_ribbon(before.layout.ribbon else panic("there's no ribbon"))
    + draw_name(before.layout.letters, :vermilion, :waves)
  is_same = after.marks(:vermilion, :waves).filter(mark => lettering.has(mark)) == lettering
  expect is_same
}

test "a quill that's too far from the head is too far on the other side too" {
  items: List<Item> = [Item { kind: :quill, spot: Spot { x: 200, y: 844 } }]
  scene = Scene { frame: :arch, name: "", items }
  (before, after) = (Octopus(scene), Octopus(scene.flipped()))
  expect before.holds == [:too_far] and before.layout.props[0].grip == point(200, 844)
  expect after.holds == [:too_far] and after.layout.props[0].grip == point(800, 844)
}

// For each place where the spines of two of these arms cross, whether the one with the lower number
// is on top.
fn uppers(octopus: Octopus, numbers: [ArmNumber]) -> List<Bool> {
  var found = List<Bool>()
  order = octopus.weave.behind + octopus.weave.in_front
  for later, arm in octopus.arms {
    for number, other in octopus.arms[..later] {
      if not numbers.has(number) or not numbers.has(later) { continue }
      var was_crossing = false
      for at, bead in arm.beads[..arm.last()] {
        met = other.beads[..other.last()].find_where(it => it.center.distance(bead.center) < 3.0)
        if not was_crossing and met is some(other_at) {
          ours = order.find_where(it => it.paints(later, at)) else panic("an arm isn't painted")
          found.push(order[ours..].any(it => it.paints(number, other_at)))
        }

        was_crossing = met is not none
      }
    }
  }

  found
}

// An arm that now has to go behind a letter may take another down with it.
test "a flip leaves the same arm on top at nineteen crossings in twenty, whatever the lettering" {
  set_time_limit(3m)
  var crossings = 0, kept = 0
  for scene in List.filled_by(20, any_scene) + List.filled_by(20, any_with_a_motto) {
    (before, after) = (Octopus(scene), Octopus(scene.flipped()))
    steady = all_arms.filter(number => not changed_arms(before, after).has(number))
    (ours, theirs) = (uppers(before, steady), uppers(after, steady))
    crossings += ours.size
    kept += List.filled_by(ours.size, at => ours[at] == theirs[at]).count(is_same => is_same)
  }

  expect crossings > 80 and 20 * kept >= 19 * crossings
}

// The farthest that any bead of a flipped arm is from the mirror image of that arm as it was.
fn drift(before: Octopus, after: Octopus, number: ArmNumber) -> F64 {
  mirror = before.arms[number].beads.map(bead => point(1000.0 - bead.center.x, bead.center.y))
  gaps =
    after.arms[number].beads.map(bead => mirror.map(it => it.distance(bead.center)).min() else 0.0)
  gaps.max() else 0.0
}

test "an object that a flip would put on the name slides off, and only its own arm follows it" {
  scene = each(flipped_onto_the_name)
  (before, after) = (Octopus(scene), Octopus(scene.flipped()))
  slid = List
    .filled_by(before.holds.size, at => Int(at))
    .filter(at => after.layout.props[at] != before.layout.props[at].mirrored())
  expect slid.size == 1 and after.holds == before.holds
  :held(number) = after.holds[slid[0]] else panic("the object isn't held")
  expect changed_arms(before, after) == [number] and drift(before, after, number) < 25.0
  expect after.curves[number].gesture.center == after.layout.props[slid[0]].grip
}

// Arm 4 has the object. Arm 3 shifts too, to keep its hook.
test "an object slides a way that keeps it with its own arm" {
  scene = flipped_almost_out_of_reach
  (before, after) = (Octopus(scene), Octopus(scene.flipped()))
  expect after.layout.props[1] != before.layout.props[1].mirrored() and after.holds[1] == :held(3)
  expect after.holds == before.holds and changed_arms(before, after) == [2, 3]
  expect drift(before, after, 3) < 25.0
}

test "an object that slides into reach is taken by a free arm" {
  scene = flipped_into_reach
  expect Octopus(scene).holds == [:held(3), :held(2), :too_far]
  expect Octopus(scene.flipped()).holds == [:held(3), :held(2), :held(1)]
}

test "when the head rises off an accent, the arms stay on it and keep their pose" {
  scene = Scene { frame: :heart, name: "Å" }
  (before, after) = (Octopus(scene), Octopus(scene.flipped()))
  rise = after.layout.hub - before.layout.hub
  expect rise.y < 0.0 and after.holds == before.holds
  for number in all_arms {
    expect after.arms[number].root().distance(before.arms[number].root().mirrored() + rise) < 1e-6
    expect drift(before, after, number) < 25.0
  }
}

fn plain_mirror_image(scene: Scene) -> Octopus {
  original = Octopus(scene)
  curves = original.curves.map(curve => curve.mirrored())
  woven(lay_out(scene.flipped()), curves, before_flip: original.weave)
}

test "one arm shifts a little, where the mirror image would lose its hook on the name" {
  scene = Scene { name: each("Elizabeth", "Liam", "Ella", "Mom") }
  (before, after) = (Octopus(scene), Octopus(scene.flipped()))
  expect hooks_over_name(before) and not hooks_over_name(plain_mirror_image(scene))
  expect hooks_over_name(after) and after.holds == before.holds
  [number] = changed_arms(before, after) else panic("it isn't just one arm")
  expect drift(before, after, number) < 25.0
}

test "no arm changes, unless something has slid or the mirror image has a flaw that's new" {
  set_time_limit(3m)
  number = each(0..15)
  scene = each(any_scene(number), any_with_a_motto(number))
  (before, mirror) = (Octopus(scene), plain_mirror_image(scene))
  has_slid = mirror.layout.hub != before.layout.hub.mirrored()
    or mirror.layout.props != before.layout.props.map(prop => prop.mirrored())
  expect has_slid
    or flaws(mirror) > flaws(before)
    or changed_arms(before, Octopus(scene.flipped())) == []
}
