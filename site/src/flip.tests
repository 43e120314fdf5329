// Checks that a flipped octopus is the same octopus. Other files check that it keeps the rules.
import ./arm { all_arms }
import ./design { Item, Scene, Spot }
import ./draw_name { draw_name }
import ./draw_ribbon { draw_ribbon }
import ./geometry { Area, point }
import ./marks { Mark }
import ./octopus { Octopus }
import ./paths { Line }
import ./picture { Picture }
import ./samples { any_scene }

// The numbers of the arms that aren't the mirror image of what they were, bead for bead.
fn changed_arms(before: Octopus, after: Octopus) -> List<Int> {
  all_arms.map(number => Int(number)).filter(number => {
    (ours, theirs) = (before.arms[number].beads, after.arms[number].beads)
    ours.size != theirs.size or List.filled_by(ours.size, at => Int(at)).any(at => {
      expected = point(1000.0 - ours[at].center.x, ours[at].center.y)
      theirs[at].center.distance(expected) > 1e-6 or theirs[at].radius != ours[at].radius
    })
  })
}

// A circle is drawn from its right side, so its corners differ from its mirror image's by a little.
fn mirrors(line: Line, other: Line) -> Bool {
  (a, b) = (Area.enclosing(line), Area.enclosing(other))
  line.size == other.size
    and [
      a.left + b.right - 1000.0,
      a.right + b.left - 1000.0,
      a.top - b.top,
      a.bottom - b.bottom,
    ].all(error => error.abs() < 0.2)
}

fn is_mirror_image(before: [Mark], after: [Mark]) -> Bool {
  if before.size != after.size { return false }
  for at, mark in before {
    other = after[at]
    if (mark.tone, mark.pen, mark.lines.size) != (other.tone, other.pen, other.lines.size) {
      return false
    }

    if not mark.lines.all(line => other.lines.any(it => mirrors(line, it))) { return false }
  }

  true
}

test "with no lettering, every mark of a flipped picture is the mirror image of what it was" {
  set_time_limit(3m)
  scene = Scene { ..each([Scene {}] + List.filled_by(24, any_scene)), name: "" }
  (before, after) = (Picture.of(scene), Picture.of(scene.flipped()))
  expect changed_arms(before.octopus, after.octopus) == []
  expect after.octopus.holds == before.octopus.holds
  expect is_mirror_image(before.marks(:vermilion, :waves), after.marks(:vermilion, :waves))
}

test "Nina's arms have the same curls when they're flipped, and her lettering stays" {
  scene = Scene { name: "Nina", motto: "Hold fast" }
  (before, after) = (Octopus(scene), Picture.of(scene.flipped()))
  expect changed_arms(before, after.octopus) == [] and after.octopus.holds == before.holds
  lettering = draw_ribbon(before.layout.ribbon else panic("there's no ribbon"))
    + draw_name(before.layout.letters, :vermilion, :waves)
  is_same = after.marks(:vermilion, :waves).filter(mark => lettering.has(mark)) == lettering
  expect is_same
}

test "a quill that's too far from the head is too far on the other side too" {
  items: List<Item> = [Item { kind: :quill, spot: Spot { x: 200, y: 844 } }]
  scene = Scene { frame: :arch, name: "", items }
  (before, after) = (Octopus(scene), Octopus(scene.flipped()))
  expect before.holds == [:too_far] and before.layout.props[0].grip == point(200, 844)
  expect after.holds == [:too_far] and after.layout.props[0].grip == point(800, 844)
}
