import ./design { Scene }
import ./geometry { toward }
import ./sample_arms { arm_through }

// An arm that runs straight for 300 units, and then makes half a turn to its right or its left.
fn hooked(side: F64) -> Skin {
  bend = List.filled_by(
    21,
    step => point(300, 0)
      + point(0, 60.0 * side)
      + toward(side * (F64(step) * 0.157 - 1.57)) * 60.0,
  )
  skin_of(arm_through([point(0, 0)] + bend))
}

test "the suckers roll into view on the inside of a bend, and stay hidden along a straight" {
  side = each(1.0, -1.0)
  sections = hooked(side).sections
  expect sections[40].roll.abs() < 0.01
  expect sections[95].roll * side > 0.9
}

test "a growing arm stays within the full one" {
  full = skin_of(Octopus(Scene { name: "", items: [] }).arms[0])
  for at, section in full.grown_to(each(0.0, 0.3, 0.99, 1.0)).sections {
    expect section.center == full.sections[at].center and section.radius <= full.sections[at].radius
  }
}
