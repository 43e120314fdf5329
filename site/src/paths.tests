test "a path is read as lines, and a curve passes through its middle" {
  lines = path("M 0 0 L 4 0 4 3 M 0 0 C 0 8 8 8 8 0")
  expect lines[0] == [point(0, 0), point(4, 0), point(4, 3)]
  expect lines[1][12] == point(4, 6) and lines[1].last() == point(8, 0)
}

test "resampling keeps its spacing round a corner" {
  expect resampled(path("M 0 0 L 4 0 4 4")[0], 3.0) == [point(0, 0), point(3, 0), point(4, 2)]
}

test "depth is the distance to the nearest edge, and is negative outside" {
  square = mirrored(path("M 0 0 L 10 0 10 20 0 20")[0])
  expect depth_in(square, point(-7, 10)).is_near(3.0, 1e-6)
  expect depth_in(square, point(13, 24)).is_near(-5.0, 1e-6)
}
