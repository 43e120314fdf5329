import random
import ./geometry { toward }
import ./objects { Kind, Prop }
import ./design { Item, Scene, Spot }
import ./layout { lay_out }

// For each arm that's sent to the name, the letters on which it has handholds.
fn clasped(layout: Layout) -> List<List<Int>> {
  share_jobs(layout).filter_map(job => {
    :clasp(_, handholds) = job else return none
    List
      .filled_by(layout.letters.size, at => Int(at))
      .filter(at => layout.letters[at].solid.any(disc => handholds.has(disc.center)))
  })
}

test "objects go to the arms on their own side, and the name is held by both ends" {
  layout = lay_out(Scene {})
  jobs = share_jobs(layout)
  expect jobs[1] == :hold(layout.props[0].grip) and jobs[6] == :hold(layout.props[1].grip)
  expect clasped(layout) == [[0, 1], [2, 3]]
}

test "no arm is sent to hook over what's protected whole" {
  expect clasped(lay_out(Scene { name: "!A.H." })) == [[1], [3]]
  expect clasped(lay_out(Scene { name: "..." })).is_empty()
}

test "no arm is sent after an object that's out of reach" {
  items: List<Item> = [Item { kind: :key, spot: Spot { x: 800, y: 840 } }]
  jobs = share_jobs(lay_out(Scene { frame: :plate, name: "", items }))
  expect jobs == List.filled(8, Job.roam)
}

// The most objects that can each have an arm of their own, found by trying every way.
fn most_held(grips: [Point], free_roots: [Point]) -> Int {
  grip = grips.first() else return 0
  var most = most_held(grips[1..], free_roots)
  for at, root in free_roots {
    if root.distance(grip) <= 450.0 {
      most = max(most, 1 + most_held(grips[1..], free_roots[..at] + free_roots[at + 1..]))
    }
  }

  most
}

// The objects are bunched near the limit of reach, where they compete for a few arms.
fn contested(number: Int) -> Layout {
  var rng = random.new(number)
  layout = lay_out(Scene { name: if rng.chance(0.5) { "" } else { "Nemo" }, items: [] })
  side = 6.3 * rng.float()
  props = Kind.all[..2 + rng.below(4)].map(kind => Prop {
    kind,
    grip: layout.hub + toward(side + 1.5 * rng.float()) * (400.0 + 150.0 * rng.float()),
    turn: 0,
  })

  Layout { ..layout, props }
}

test "as many objects get an arm as any sharing out could manage" {
  set_time_limit(2m)
  layout = contested(each(0..500))
  roots = all_arms.map(number => root_of(layout.hub, number))
  (grips, jobs) = (layout.props.map(prop => prop.grip), share_jobs(layout))
  served = grips.count(grip => all_arms.any(number => {
    jobs[number] == :hold(grip) and roots[number].distance(grip) <= 450.0
  }))

  expect served == most_held(grips, roots)
}
