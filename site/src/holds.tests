import math { pi }
import ./geometry { point }
import ./sample_arms { arm_through, eight_with }

const object = point(500, 500)

fn coil_from(root: Point) -> Arm {
  arm_through([
    root,
    point(540, 460),
    point(540, 540),
    point(460, 540),
    point(460, 470),
    point(500, 470),
  ])
}

test "an object goes to the arm that's coiled round it, and not to one that brushes past" {
  passing = arm_through([point(300, 480), point(520, 480)])
  expect assign(eight_with([passing, coil_from(point(540, 200))]), [object]) == [:held(1)]
  expect assign(eight_with([passing]), [object]) == [:no_way_through]
}

test "an arm reaches 450 units from its root, and no farther" {
  expect assign(eight_with([coil_from(point(500, 50))]), [object]) == [:held(0)]
  expect assign(eight_with([coil_from(point(500, 49))]), [object]) == [:too_far]
}

test "one arm doesn't hold two objects that are in the same place" {
  coil = coil_from(point(540, 200))
  expect assign(eight_with([coil]), [object, object]) == [:held(0), :no_way_through]
  expect assign(eight_with([coil, coil]), [object, object]) == [:held(0), :held(1)]
}

test "half a turn isn't a grip" {
  hook = arm_through([point(540, 200), point(540, 540), point(500, 540)])
  expect not is_coiled_round(hook, object)
}

// The corners are measured from the object.
fn round_object(corners: [Point], quarter_turns: Int = 0) -> Arm {
  arm_through(corners.map(corner => object + corner.turned(F64(quarter_turns) * pi / 2.0)))
}

test "an arm that goes round an object and on to end somewhere else doesn't hold it" {
  lap: List<Point> = [
    point(40, -300), point(40, 40), point(-40, 40), point(-40, -40), point(0, -40),
  ]
  expect assign(eight_with([round_object(lap + [point(0, -64)])]), [object]) == [:held(0)]
  expect assign(eight_with([round_object(lap + [point(0, -65)])]), [object]) == [:no_way_through]
}

test "a grip has to come within 64 units on each of the four sides" {
  (quarter_turns, swing) = (each(0..4), each(63.0, 65.0))
  lap = [point(50, -300), point(50, swing), point(-50, swing), point(-50, -50), point(0, -50)]
  expect is_coiled_round(round_object(lap, quarter_turns: quarter_turns), object) == (swing < 64.0)
}
