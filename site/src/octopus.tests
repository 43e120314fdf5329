import ./design { Item, Spot }
import ./frames { Frame }
import ./geometry { Disc, point, wrapped }
import ./paths { depth_in }
import ./samples {
  any_flipped, any_scene, any_with_a_motto, flipped_behind_the_ribbon, once_let_go,
}

test "an object in the far corner is out of reach, until the head moves toward it" {
  items: List<Item> = [Item { kind: :key, spot: Spot { x: 800, y: 840 } }]
  scene = Scene { frame: :plate, name: "", items }
  expect Octopus(scene).holds == [:too_far]
  expect Octopus(Scene { ..scene, head: Spot { x: 560, y: 520 } }).holds[0] is :held(_)
}

test "whatever the scene, every object within reach is held, and the arms keep inside the frame" {
  set_time_limit(3m)
  number = each(0..24)
  octopus = Octopus(each(any_scene(number), any_with_a_motto(number), any_flipped(number)))
  expect not octopus.holds.has(:no_way_through)
  for arm in octopus.arms {
    expect arm.beads.all(bead => depth_in(octopus.layout.outline, bead.center) > bead.radius)
  }
}

test "an arm doesn't let go of its object for the sake of a better curve" {
  items: List<Item> = [
    Item { kind: :key, spot: Spot { x: 235, y: 300 }, turn: 340 },
    Item { kind: :anchor, spot: Spot { x: 765, y: 335 }, turn: 15 },
  ]
  scene = if each(true, false) { Scene { items, tangle: 45, seed: 10 } } else { each(once_let_go) }

  expect not Octopus(scene).holds.has(:no_way_through)
}

test "in every frame, an arm comes in front of the name to hold it" {
  octopus = Octopus(Scene { frame: Frame.all[each(0..6)] })
  strokes = octopus.layout.letters.flat_map(letter => letter.solid)
  in_front = octopus.weave.in_front.flat_map(it => octopus.arms[it.arm].beads[it.from..it.to])
  expect in_front.any(bead => strokes.any(stroke => stroke.center.distance(bead.center) < 15.0))
}

test "with nothing to hold, the arms spread over the whole frame" {
  octopus = Octopus(Scene { frame: Frame.all[each(0..6)], name: "", items: [] })
  beads = octopus.arms.flat_map(arm => arm.beads)
    + [Disc { center: octopus.layout.hub + point(0, -120), radius: 120 }]
  for column in 0..25 {
    for row in 0..25 {
      pool = Disc { center: point(F64(column), F64(row)) * 40.0, radius: 125 }
      is_in_frame = depth_in(octopus.layout.outline, pool.center) > pool.radius
      expect not is_in_frame or beads.any(bead => bead.gap(pool) < 0.0)
    }
  }
}

// How far the arms turn in all, in radians.
fn turning(arms: Arms) -> F64 {
  var total = 0.0
  for arm in arms {
    for at in 2..arm.beads.size {
      (a, b, c) = (arm.beads[at - 2].center, arm.beads[at - 1].center, arm.beads[at].center)
      total += wrapped((c - b).angle() - (b - a).angle()).abs()
    }
  }

  total
}

// The number of pairs of arms whose spines cross.
fn crossed_pairs(arms: Arms) -> Int {
  var count = 0
  for later, arm in arms {
    count += arms[..later].count(
      other => arm.beads.any(a => other.beads.any(b => a.center.distance(b.center) < 3.0))
    )
  }

  count
}

test "the curl dial winds the arms up" {
  expect turning(Octopus(Scene { curl: 100 }).arms) > 1.3 * turning(Octopus(Scene { curl: 0 }).arms)
}

test "the taper dial thins them" {
  (stout, fine) = (Octopus(Scene { taper: 0 }).arms[0], Octopus(Scene { taper: 100 }).arms[0])
  expect stout.beads[stout.last() / 2].radius > 1.5 * fine.beads[fine.last() / 2].radius
}

test "the tangle dial takes them from no crossings to many" {
  set_time_limit(2m)
  expect crossed_pairs(Octopus(Scene { tangle: 0, items: [] }).arms) == 0

  // One seed may give anything from 2 to 7, so ask for 5 on average.
  knotted = List.filled_by(10, at => Scene { tangle: 100, items: [], seed: u16(at + 1) })
  expect knotted.sum(scene => crossed_pairs(Octopus(scene).arms)) >= 5 * 10
}

// Only the first arm reaches the key, and only the first two reach the rose.
test "an object is held if the other arms can move along to free one for it" {
  items: List<Item> = [
    Item { kind: :rose, spot: Spot { x: 214, y: 382 }, turn: 249 },
    Item { kind: :quill, spot: Spot { x: 407, y: 569 }, turn: 235 },
    Item { kind: :key, spot: Spot { x: 372, y: 145 }, turn: 64 },
  ]
  scene = Scene { frame: :shield, name: "", head: Spot { x: 681, y: 543 }, items }
  expect Octopus(scene).holds == [:held(1), :held(2), :held(0)]
}

// How far inside the ribbon's face or one of its tails a bead's center is.
fn depth_in_ribbon(octopus: Octopus, bead: Disc) -> F64 {
  band = (octopus.layout.ribbon else panic("there's no ribbon")).band
  (face, left, right) = (band.face(), band.tail(-1), band.tail(1))
  max(depth_in(face, bead.center), max(depth_in(left, bead.center), depth_in(right, bead.center)))
}

// The last 40 beads are about a lap of a small coil.
test "no coil is wasted under the ribbon, and no arm changes sides while it's on it" {
  set_time_limit(5m)
  octopus = Octopus(
    each(
      List.filled_by(60, any_with_a_motto)
        + List.filled_by(20, at => any_with_a_motto(at).flipped())
        + flipped_behind_the_ribbon
    )
  )
  for number, arm in octopus.arms {
    hidden = List.filled_by(40, back => arm.last() - 1 - back).count(at => {
      octopus.weave.behind.any(stretch => stretch.paints(number, at))
        and depth_in_ribbon(octopus, arm.beads[at]) > 0.0
    })

    expect hidden <= 10
  }

  for stretch in octopus.weave.behind + octopus.weave.in_front {
    bead = octopus.arms[stretch.arm].beads[stretch.from]
    expect stretch.from == 0 or depth_in_ribbon(octopus, bead) < -(bead.radius + 5.0)
  }
}

test "some arms pass behind the ribbon, and some curl over it" {
  set_time_limit(5m)
  var behind = 0, in_front = 0
  for octopus in List.filled_by(40, number => Octopus(any_with_a_motto(number))) {
    for stretch in octopus.weave.behind + octopus.weave.in_front {
      beads = octopus.arms[stretch.arm].beads[stretch.from..stretch.to]
      if not beads.any(bead => depth_in_ribbon(octopus, bead) > 0.0) { continue }
      if stretch.height > 0 { in_front += 1 } else { behind += 1 }
    }
  }

  expect behind > 0 and in_front > 0
}
