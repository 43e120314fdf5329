// Arms that are laid out by hand, for the tests of the rules.
import ./arm { Arm, Arms, arm_count, bead_spacing }
import ./geometry { Disc, Point, point }

// An arm that runs straight from each corner to the next.
pub fn arm_through(corners: [Point], radius: F64 = 8.0) -> Arm {
  var beads = List<Disc>()
  for at in 1..corners.size {
    (from, to) = (corners[at - 1], corners[at])
    steps = (from.distance(to) / bead_spacing).to_int_clamped(1, 1000)
    for step in 0..steps {
      beads.push(Disc { center: from + (to - from) * (F64(step) / F64(steps)), radius })
    }
  }

  beads.push(Disc { center: corners[corners.size - 1], radius })
  Arm { beads }
}

// Makes up the eight with stubs that are far off the sheet.
pub fn eight_with(arms: [Arm]) -> Arms {
  List.filled_by(arm_count, number => {
    x = -5000.0 - 100.0 * F64(number)
    if number < arms.size { copy arms[number] } else { arm_through([point(x, 0), point(x, 20)]) }
  })
}
