import ./geometry { point }

fn curve(spin: F64, taper: F64 = 0.5) -> Curve {
  aim(
    Root { spot: point(100, 100), heading: 0.5, taper },
    Gesture {
      center: point(400, 300),
      outer_radius: 60,
      inner_radius: 10,
      laps: 1.5,
      spin,
      turn: spin * 1.5,
      sway: 0.3,
    },
  )
}

test "an arm starts at its root, and winds in to the center of its coil" {
  arm = curve(each(1.0, -1.0)).arm()
  expect arm.root() == point(100, 100)
  expect arm.tip().distance(point(400, 300)).is_near(10.0, 4.0)
}

test "the coil makes as many laps as it was asked for" {
  samples = curve(-1.0).samples(4.0)
  expect samples[samples.size - 1].heading.is_near(0.5 - 1.5 - 1.5 * tau, 1e-6)
}

test "the bend changes gradually, even where the reach meets the coil" {
  samples = curve(each(1.0, -1.0)).samples(1.0)
  for at in 1..samples.size { expect samples[at].bend.is_near(samples[at - 1].bend, 0.002) }
}

test "an arm thins all the way, and sooner with more taper" {
  (stout, fine) = (curve(1.0, taper: 0.0).arm().beads, curve(1.0, taper: 1.0).arm().beads)
  for at in 1..stout.size {
    expect stout[at].radius < stout[at - 1].radius and fine[at].radius < stout[at].radius
  }
}
