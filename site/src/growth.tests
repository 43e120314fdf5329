import ./design { Item, Spot }
import ./frames { Frame }
import ./holds { assign }
import ./layout { lay_out }
import ./paths { depth_in }

test "in every frame the arms stay inside, and take hold of both objects" {
  scene = Scene { frame: Frame.all[each(0..6)] }
  layout = lay_out(scene)
  arms = grow(scene, layout).map(curve => curve.arm())
  expect arms.all(arm => arm.beads.all(bead => depth_in(layout.outline, bead.center) > bead.radius))
  expect assign(arms, layout.props.map(prop => prop.grip)).all(hold => hold is :held(_))
}

test "a scene always grows the same arms, and another seed grows others" {
  layout = lay_out(Scene {})
  expect grow(Scene {}, layout) == grow(Scene {}, layout)
  expect grow(Scene { seed: 2 }, layout) != grow(Scene {}, layout)
}

// The head is wedged in one lobe of the heart, and the arms on that side have nowhere to go.
const wedged = Scene {
  frame: :heart,
  name: "Çağrı",
  head: Spot { x: 274, y: 386 },
  items: [
    Item { kind: :trident, spot: Spot { x: 560, y: 159 }, turn: 235 },
    Item { kind: :quill, spot: Spot { x: 516, y: 306 }, turn: 299 },
    Item { kind: :bottle, spot: Spot { x: 665, y: 382 }, turn: 277 },
  ],
  curl: 100,
  taper: 0,
  tangle: 0,
  seed: 39,
}

fn beads_over_frame(scene: Scene) -> Int {
  layout = lay_out(scene)
  grow(scene, layout).sum(
    curve => curve.arm().beads.count(bead => depth_in(layout.outline, bead.center) <= bead.radius)
  )
}

test "a stout, tidy arm that's short of room still keeps off the frame" {
  expect beads_over_frame(wedged) == 0
}

test "stout, tidy arms keep off the frame, whichever corner the head is pushed into" {
  set_time_limit(3m)
  head = Spot { x: each(0, 1000), y: each(0, 1000) }
  scene = Scene { ..wedged, frame: each(Frame.heart, :shield), head, seed: u16(each(0..8)) }
  expect beads_over_frame(scene) == 0
}
