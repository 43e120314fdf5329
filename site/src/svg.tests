import ./geometry { point }
import ./marks { filled, stroked }

test "marks are written in order, in the ink's colors" {
  line: Line = [point(1, 2), point(3.14, -4)]
  file = svg_file(
    [filled(:skin, [line, line]), filled(:line, []), stroked(:letter, 2.5, [line])],
    :indigo,
  )
  expect file.lines() == [
    `<svg xmlns="http://www.w3.org/2000/svg" viewBox="0 0 1000 1000" stroke-linecap="round" stroke-linejoin="round">`,
    `<rect width="1000" height="1000" fill="#f4f1e8"/>`,
    `<path fill="#4f7cba" d="M1.0 2.0 3.1 -4.0M1.0 2.0 3.1 -4.0"/>`,
    `<path fill="none" stroke="#c2372a" stroke-width="2.5" d="M1.0 2.0 3.1 -4.0"/>`,
    `</svg>`,
  ]
}
