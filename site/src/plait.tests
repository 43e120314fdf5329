import ./geometry { point }
import ./sample_arms { arm_through, eight_with }

fn among(solids: [Disc]) -> Scenery { Scenery { solids, protected: [], letters: [], ribbon: [] } }

test "two arms across two others are woven like a basket" {
  arms = eight_with([
    arm_through([point(0, 100), point(400, 100)]),
    arm_through([point(0, 300), point(400, 300)]),
    arm_through([point(100, 0), point(100, 400)]),
    arm_through([point(300, 0), point(300, 400)]),
  ])

  // Each has a clear start, and then a part for each crossing. A tie goes to the later arm.
  heights = plait(arms, among([])).map(wishes => wishes.map(wish => wish.height))
  top_left = heights[0][1] > heights[2][1]
  expect (heights[0][2] > heights[3][1]) != top_left
  expect (heights[1][1] > heights[2][2]) != top_left
  expect (heights[1][2] > heights[3][2]) == top_left
}

test "an arm passes on both sides of what it holds" {
  post = arm_through([point(200, 0), point(200, 300)]).beads
  arms =
    eight_with([arm_through([point(0, 100), point(260, 100), point(260, 160), point(160, 160)])])
  heights = plait(arms, among(post))[0].map(wish => wish.height)
  expect (heights[1] > 0) != (heights[2] > 0)
}
