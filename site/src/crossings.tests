// Finds the crossings of a grown octopus, and reads from the marks which arm is on top at each.
// Nothing here uses the weave, or its measures of touching and of doubling back.
import math { pi }
import ./arm { Arms }
import ./design { Scene }
import ./draw_arm { draw_stretch }
import ./draw_name { draw_name }
import ./draw_object { draw_object }
import ./geometry { Area, Disc, Point, point, toward }
import ./marks { Mark }
import ./octopus { Octopus }
import ./picture { Picture, marks_near, tone_at }
import ./sample_arms { arm_through, eight_with }
import ./samples { any_knotted, any_scene }
import ./skin { skin_of }

data Bead { arm: Int, at: Int }

fn overlap(a: Disc, b: Disc) -> Bool {
  (across, down, both) = (a.center.x - b.center.x, a.center.y - b.center.y, a.radius + b.radius)
  across * across + down * down < both * both
}

// Each pair of beads that lie on one another. An arm lies on itself if it leaves a bead and
// returns.
fn overlaps(arms: Arms) -> List<(Bead, Bead)> {
  var pairs = List<(Bead, Bead)>()
  for arm in 0..arms.size {
    for at, disc in arms[arm].beads {
      for other in arm..arms.size {
        var has_left = other != arm
        for other_at in (if has_left { 0 } else { at })..arms[other].beads.size {
          if not overlap(disc, arms[other].beads[other_at]) {
            has_left = true
          } else if has_left {
            pairs.push((Bead { arm, at }, Bead { arm: other, at: other_at }))
          }
        }
      }
    }
  }

  pairs
}

// For each arm, and each link from one of its beads to the next, the marks that paint its skin.
type Layers = List<List<List<Int>>>

fn layers_of(arms: Arms, marks: [Mark]) -> Layers {
  var layers = arms.map(arm => List.filled(arm.beads.size - 1, List<Int>()))
  for layer, mark in marks {
    if mark.tone != :skin { continue }
    spine = midline(mark.lines[0])
    for number, arm in arms {
      for from in 0..=arm.beads.size - spine.size {
        if not follows(spine, arm.beads[from..]) { continue }
        for link in from..from + spine.size - 1 { layers[number][link].push(layer) }
      }
    }
  }

  layers
}

// A strip runs out along one edge, and back along the other.
fn midline(strip: [Point]) -> List<Point> {
  List.filled_by(strip.size / 2, at => (strip[at] + strip[strip.size - 1 - at]) / 2.0)
}

// A strip of skin runs 1.2 units past the bead at each of its ends.
fn follows(spine: [Point], beads: [Disc]) -> Bool {
  for at, spot in spine {
    if spot.distance(beads[at].center) > 1.21 { return false }
  }

  true
}

// The marks that paint the arm on its way to a bead, and on from it.
fn layers_at(layers: Layers, bead: Bead) -> List<Int> {
  links = layers[bead.arm]
  links[max(0, bead.at - 1)] + links[min(bead.at, links.size - 1)]
}

// Neighboring beads share a link, so if this is true of each pair in a crossing, the same arm is on
// top all through it. Two passes in one mark run together, and neither is on top.
fn has_one_on_top(layers: Layers, a: Bead, b: Bead) -> Bool {
  (ours, theirs) = (layers_at(layers, a), layers_at(layers, b))
  ours.all(our => theirs.all(their => our > their))
    or ours.all(our => theirs.all(their => our < their))
}

fn muddles(picture: Picture) -> List<(Bead, Bead)> {
  layers = layers_of(picture.octopus.arms, picture.marks(:vermilion, :waves))
  overlaps(picture.octopus.arms).filter(((a, b)) => not has_one_on_top(layers, a, b))
}

test "eight arms are painted, each of them once from its root to its tip" {
  set_time_limit(2m)
  picture = Picture.of(any_scene(each(300..306)))
  layers = layers_of(picture.octopus.arms, picture.marks(:vermilion, :waves))
  expect layers.size == 8 and layers.all(links => links.all(marks => marks.size == 1))
}

test "one arm is on top all through each crossing" {
  set_time_limit(3m)
  picture = Picture.of(
    each(List.filled_by(16, any_knotted) + List.filled_by(8, at => any_knotted(at).flipped()))
  )
  expect muddles(picture) == []

  // The roots always overlap, so ask for a crossing that's well away from them.
  expect overlaps(picture.octopus.arms).any(((a, b)) => a.at > 25 and b.at > 25)
}

// This arm bends left before it loops to the right, so it never heads back the way that it came.
test "a loop has its later pass on top, wherever its stretch begins" {
  bend =
    List.filled_by(28, step => point(200, 15) + toward(0.75 * pi + F64(step) * pi / 18.0) * 60.0)
  arms = eight_with([arm_through([point(220, 260), point(360, 260)] + bend + [point(120, 180)])])
  skin = skin_of(arms[0])
  cut = each(0, 10, 50)
  layers = layers_of(arms, draw_stretch(skin, 0, cut) + draw_stretch(skin, cut, arms[0].last()))
  crossing = overlaps(arms)
    .filter(((a, _)) => arms[a.arm].beads[a.at].center.distance(point(200, 100)) < 30.0)
  expect not crossing.is_empty()
  for (earlier, later) in crossing {
    expect layers_at(layers, later)
      .all(over => layers_at(layers, earlier).all(under => over > under))
  }
}

// The beads at which an arm changes from behind the name to in front of it, or back.
fn changes_of_side(octopus: Octopus) -> List<Disc> {
  octopus.weave.in_front.flat_map(
    front => [front.from, front.to]
      .filter(at => octopus.weave.behind.any(it => it.arm == front.arm and it.from <= at <= it.to))
      .map(at => octopus.arms[front.arm].beads[at])
  )
}

// Those changes where the ink is under the arm, so that the arm looks sliced.
fn slices(octopus: Octopus, marks: [Mark]) -> List<Disc> {
  changes_of_side(octopus).filter(bead => {
    near = marks_near(marks, Area.around(bead.center, bead.radius, bead.radius))
    List
      .filled_by(16, step => bead.center + toward(F64(step) * pi / 8.0) * (0.9 * bead.radius))
      .any(spot => tone_at(near, spot) is not none)
  })
}

test "an arm doesn't come out from behind Max halfway across a letter's edge" {
  octopus = Octopus(Scene { name: "Max" })
  expect slices(octopus, draw_name(octopus.layout.letters, :vermilion, :waves)) == []
}

// Black on Deep water has the broadest rim.
test "an arm changes sides only in open water, and never on the ink of the name or an object" {
  set_time_limit(3m)
  octopus =
    Octopus(each(List.filled_by(40, any_scene) + List.filled_by(20, at => any_scene(at).flipped())))
  layout = octopus.layout
  ink = draw_name(layout.letters, :black, :deep) + layout.props.flat_map(draw_object)
  expect slices(octopus, ink) == []
}
