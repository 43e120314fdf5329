import ./frames { Frame }
import ./holds { assign }
import ./layout { lay_out }
import ./paths { depth_in }

test "in every frame the arms stay inside, and take hold of both objects" {
  scene = Scene { frame: Frame.all[each(0..6)] }
  layout = lay_out(scene)
  arms = grow(scene, layout)
  expect arms.all(arm => arm.beads.all(bead => depth_in(layout.outline, bead.center) > bead.radius))
  expect assign(arms, layout.props.map(prop => prop.grip)).all(hold => hold is :held(_))
}

test "a scene always grows the same arms, and another seed grows others" {
  layout = lay_out(Scene {})
  expect grow(Scene {}, layout) == grow(Scene {}, layout)
  expect grow(Scene { seed: 2 }, layout) != grow(Scene {}, layout)
}
