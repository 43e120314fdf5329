import ./geometry { point }
import ./sample_arms { arm_through, eight_with }

// The first arm runs across the page, with bead n at x = 4n. The others cross it at beads 25
// and 75.
fn lattice() -> Arms {
  eight_with([
    arm_through([point(0, 100), point(400, 100)]),
    arm_through([point(100, 0), point(100, 200)]),
    arm_through([point(300, 0), point(300, 200)]),
  ])
}

// The first arm gets these wishes, and the others ask for height 2.
fn weave_first(wishes: [Wish], protected: [Area] = []) -> Weave {
  others = List.filled(arm_count - 1, List.filled(1, Wish { to: 50, height: 2 }))
  weave(lattice(), protected, [copy wishes] + others)
}

fn spans(stretches: [Stretch]) -> List<(Int, Int, Int)> {
  stretches.filter(it => it.arm < 3).map(it => (Int(it.arm), it.from, it.to))
}

test "an arm can go under one arm and over the next" {
  woven = weave_first([Wish { to: 50, height: 1 }, Wish { to: 100, height: 3 }])
  expect spans(woven.in_front) == [(0, 0, 50), (1, 0, 50), (2, 0, 50), (0, 50, 100)]
  expect woven.behind.is_empty()
}

test "an arm can't change sides in the middle of a crossing" {
  to = each(21, 25, 29)
  woven = weave_first([Wish { to, height: 1 }, Wish { to: 100, height: 3 }])
  expect spans(woven.in_front) == [(1, 0, 50), (2, 0, 50), (0, 0, 100)]
}

test "only the stretch that would hide a protected part is sent behind" {
  area = Area { left: 340, top: 105, right: 380, bottom: 150 }
  woven = weave_first([Wish { to: 50, height: 3 }, Wish { to: 100, height: 3 }], protected: [area])
  expect spans(woven.behind) == [(0, 50, 100)]
  expect spans(woven.in_front) == [(1, 0, 50), (2, 0, 50), (0, 0, 50)]
}

test "an arm that loops over itself crosses there, and nowhere else" {
  arms = eight_with([
    arm_through([point(0, 100), point(200, 100), point(200, 0), point(100, 0), point(100, 200)]),
  ])
  expect not is_clear(arms, 0, 25)
  expect is_clear(arms, 0, 10) and is_clear(arms, 0, 50)
}
