import test_tabs { becomes_true, wait }
import ./design { Scene }
import ./page { open_page }
import ./picture { Picture }

with test_tabs

test "the SVG is of the latest design without its guides, even if it's asked for before the arms have grown" {
  tab = open_page()
  tab.click("Verdigris")
  tab.click("Deep")
  tab.click("Guides")
  tab.type("Curl", "20")
  tab.type("Name", "Zoë/Al")
  tab.click("Download SVG")
  expect becomes_true(2s, () => tab.downloads().size == 1)

  scene = Scene { name: "Zoë/Al", curl: 20 }
  marks = draw_frame(scene.frame.outline(), :deep) + Picture.of(scene).marks()
  expect tab.downloads()[0].name == "octopus-zoeal.svg"
  is_same = tab.downloads()[0].text() == svg_file(marks, :verdigris)
  expect is_same
}

test "the PNG is 3000 pixels square" {
  tab = open_page()
  tab.type("Name", "")
  tab.click("Download PNG")

  // The browser encodes it in real time, which the test's clock skips over, so keep asking.
  for _ in 0..10_000 {
    if not tab.downloads().is_empty() { break }
    wait(10ms)
  }

  expect tab.downloads().size == 1
  file = tab.downloads()[0]
  expect file.name == "octopus.png" and file.body[1..4] == "PNG".bytes
  expect file.body.be32(16) == 3000 and file.body.be32(20) == 3000
}
