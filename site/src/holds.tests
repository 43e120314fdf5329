import ./geometry { point }
import ./samples { arm_through, eight_with }

const object = point(500, 500)

fn coil_from(root: Point) -> Arm {
  arm_through([
    root,
    point(540, 460),
    point(540, 540),
    point(460, 540),
    point(460, 470),
    point(500, 470),
  ])
}

test "an object goes to the arm that's coiled round it, and not to one that brushes past" {
  passing = arm_through([point(300, 480), point(520, 480)])
  expect assign(eight_with([passing, coil_from(point(540, 200))]), [object]) == [:held(1)]
  expect assign(eight_with([passing]), [object]) == [:no_way_through]
}

test "an arm reaches 450 units from its root, and no farther" {
  expect assign(eight_with([coil_from(point(500, 50))]), [object]) == [:held(0)]
  expect assign(eight_with([coil_from(point(500, 49))]), [object]) == [:too_far]
}

test "one arm doesn't hold two objects that are in the same place" {
  coil = coil_from(point(540, 200))
  expect assign(eight_with([coil]), [object, object]) == [:held(0), :no_way_through]
  expect assign(eight_with([coil, coil]), [object, object]) == [:held(0), :held(1)]
}

test "half a turn isn't a grip" {
  hook = arm_through([point(540, 200), point(540, 540), point(500, 540)])
  expect not is_coiled_round(hook, object)
}
