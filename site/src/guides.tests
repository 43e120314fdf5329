import ./holds { can_reach }

test "the line of reach parts what an arm can hold from what none can" {
  hub = point(400, 350)
  roots = all_arms.map(number => root_of(hub, number))
  for spot in limit_of_reach(hub) {
    outward = (spot - hub).unit()
    expect roots.any(root => can_reach(root, spot - outward))
    expect not roots.any(root => can_reach(root, spot + outward))
  }
}
