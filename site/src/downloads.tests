import test_tabs { becomes_true, wait }
import ./design { Scene }
import ./lettering { set_name }
import ./page { along_last_stroke, color_at, open_page, settle }
import ./picture { Picture }

with test_tabs

test "the SVG is of the latest design without its guides, even if it's asked for before the arms have grown" {
  tab = open_page()
  tab.click("Verdigris")
  tab.click("Deep")
  tab.click("Guides")
  tab.type("Curl", "20")
  tab.type("Name", "Zoë/Al")
  tab.click("Download SVG")
  expect becomes_true(2s, () => tab.downloads().size == 1)

  scene = Scene { name: "Zoë/Al", curl: 20 }
  marks = draw_frame(scene.frame.outline(), :deep) + Picture.of(scene).marks(:verdigris, :deep)
  expect tab.downloads()[0].name == "octopus-zoeal.svg"
  is_same = tab.downloads()[0].text() == svg_file(marks, :verdigris)
  expect is_same
}

test "the PNG is 3000 pixels square" {
  tab = open_page()
  tab.type("Name", "")
  tab.click("Download PNG")

  // The browser encodes it in real time, which the test's clock skips over, so keep asking.
  for _ in 0..10_000 {
    if not tab.downloads().is_empty() { break }
    wait(10ms)
  }

  expect tab.downloads().size == 1
  file = tab.downloads()[0]
  expect file.name == "octopus.png" and file.body[1..4] == "PNG".bytes
  expect file.body.be32(16) == 3000 and file.body.be32(20) == 3000
}

// legibility.tests checks the marks of this scene, and the PNG is painted from the same ones.
test "Elizabeth's feet show on the page after each Regrow, and the SVG is of that picture" {
  set_time_limit(2m)
  letters = set_name("Elizabeth", :round)
  tab = open_page()
  tab.type("Name", "Elizabeth")
  for presses in 0..=5 {
    if presses > 0 { tab.click("Regrow") }
    settle()
    for letter in [0, 1, 3, 6] {
      toe = along_last_stroke(letters[letter], 0.75)
      expect color_at(tab, toe.x, toe.y) == "#17565c"
    }
  }

  tab.click("Download SVG")
  expect becomes_true(2s, () => tab.downloads().size == 1)
  scene = Scene { name: "Elizabeth", seed: 6 }
  marks = draw_frame(scene.frame.outline(), :waves) + Picture.of(scene).marks(:vermilion, :waves)
  is_same = tab.downloads()[0].text() == svg_file(marks, :vermilion)
  expect is_same
}

test "a download in Black on Deep water has the white name that the page shows" {
  tab = open_page()
  for label in ["Black", "Deep", "Download SVG"] { tab.click(label) }
  expect becomes_true(2s, () => tab.downloads().size == 1)
  marks = draw_frame(Scene {}.frame.outline(), :deep) + Picture.of(Scene {}).marks(:black, :deep)
  is_same = tab.downloads()[0].text() == svg_file(marks, :black)
  expect is_same
}
