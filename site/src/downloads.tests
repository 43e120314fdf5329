import test_tabs { BrowserTab, TestFile, becomes_true, wait }
import unicode
import ./design { Design, Scene }
import ./flip_button { download_svg }
import ./geometry { Area, point }
import ./inks { Tone }
import ./layout { lay_out }
import ./lettering { set_name }
import ./page { along_last_stroke, color_at, open_design, open_page, settle }
import ./picture { Picture, difference, flat_tone_at, marks_near }
import ./png { Png }

with test_tabs

test "the SVG is of the latest design without its guides, even if it's asked for before the arms have grown" {
  tab = open_page()
  tab.click("Verdigris")
  tab.click("Deep")
  tab.click("Guides")
  tab.type("Curl", "20")
  tab.type("Name", "Zoë/Al")
  tab.click("Download SVG")
  expect becomes_true(2s, () => tab.downloads().size == 1)

  scene = Scene { name: "Zoë/Al", curl: 20 }
  marks = draw_frame(scene.frame.outline(), :deep) + Picture.of(scene).marks(:verdigris, :deep)
  expect tab.downloads()[0].name == "octopus-zoeal.svg"
  is_same = tab.downloads()[0].text() == svg_file(marks, :verdigris)
  expect is_same
}

pub fn download_png(tab: BrowserTab) -> TestFile {
  earlier = tab.downloads().size
  tab.click("Download PNG")

  // The browser encodes it in real time, which the test's clock skips over, so keep asking.
  for _ in 0..10_000 {
    if tab.downloads().size > earlier { break }
    wait(10ms)
  }

  expect tab.downloads().size == earlier + 1
  tab.downloads()[earlier]
}

test "the PNG is 3000 pixels square" {
  tab = open_page()
  tab.type("Name", "")
  file = download_png(tab)
  expect file.name == "octopus.png" and file.body[1..4] == "PNG".bytes
  expect file.body.be32(16) == 3000 and file.body.be32(20) == 3000
}

test "a file is named for the letters of the name, without their marks" {
  tab = open_page()
  tab.type("Name", "Việt")
  expect download_png(tab).name == "octopus-viet.png"
  expect file_stem("Đức") == "octopus-duc" and file_stem("Sigurður") == "octopus-sigurdur"
}

test "the PNG has the colors that a plain painter gives the design, and none of the guides" {
  set_time_limit(3m)
  design = Design { scene: Scene { name: "Zoë", tangle: 80 }, ink: :verdigris, water: :waves }
  tab = open_design(design)
  tab.click("Guides")
  image = Png.read(download_png(tab).body)

  marks = draw_frame(design.scene.frame.outline(), :waves)
    + Picture.of(design.scene).marks(:verdigris, :waves)
  var seen = List<Tone>(), wrong = List<Text>()
  for y in 20..3000 by 47 {
    strip = marks_near(marks, Area.around(point(500, F64(y) / 3.0), 500, 1))
    for x in 20..3000 by 47 {
      spot = point(F64(x) + 0.5, F64(y) + 0.5) / 3.0
      tone = flat_tone_at(marks_near(strip, Area.around(spot, 1, 1)), spot, 0.4) else continue
      seen.push(tone)

      // Where the pieces of a path meet, the browser's rounding can put each channel off by one.
      color = image.color_at(x, y)
      if difference(color, design.ink.color(tone)) > 3 {
        wrong.push("{color} for {tone.name} at {x}, {y}")
      }
    }
  }

  expect wrong.join("; ") == ""
  expect seen.size > 3000 and Tone.all.all(tone => seen.has(tone))
}

// legibility.tests checks the marks of this scene, and the PNG is painted from the same ones.
test "Elizabeth's feet show on the page after each Regrow, and the SVG is of that picture" {
  set_time_limit(2m)
  letters = set_name("Elizabeth", :round)
  tab = open_page()
  tab.type("Name", "Elizabeth")
  for presses in 0..=5 {
    if presses > 0 { tab.click("Regrow") }
    settle()
    for letter in [0, 1, 3, 6] {
      toe = along_last_stroke(letters[letter], 0.75)
      expect color_at(tab, toe.x, toe.y) == "#17565c"
    }
  }

  tab.click("Download SVG")
  expect becomes_true(2s, () => tab.downloads().size == 1)
  scene = Scene { name: "Elizabeth", seed: 6 }
  marks = draw_frame(scene.frame.outline(), :waves) + Picture.of(scene).marks(:vermilion, :waves)
  is_same = tab.downloads()[0].text() == svg_file(marks, :vermilion)
  expect is_same
}

test "a download in Black on Deep water has the white name that the page shows" {
  tab = open_page()
  for label in ["Black", "Deep", "Download SVG"] { tab.click(label) }
  expect becomes_true(2s, () => tab.downloads().size == 1)
  marks = draw_frame(Scene {}.frame.outline(), :deep) + Picture.of(Scene {}).marks(:black, :deep)
  is_same = tab.downloads()[0].text() == svg_file(marks, :black)
  expect is_same
}

expect file_stem("Margaret Thompson") == "octopus-margaretthompson"

test "the PNG shows the ribbon, and is named for the name alone" {
  set_time_limit(3m)
  scene = Scene { name: "Margaret Thompson", motto: "Ex Libris" }
  file = download_png(open_design(Design { scene }))
  expect file.name == "octopus-margaretthompson.png"

  // The rope would be here, but for the ribbon.
  image = Png.read(file.body)
  letter = (lay_out(scene).ribbon else panic("there's no ribbon")).letters[3]
  stem = along_last_stroke(letter, 0.5) * 3.0
  (x, y) = (stem.x.to_int_clamped(), stem.y.to_int_clamped())
  expect image.color_at(x, y) == "#17565c" and image.color_at(x - 28, y) == "#f7eedb"
}

test "a file's name has Ł as l, Ø as o and Æ as ae" {
  set_time_limit(3m)
  tab = open_page()
  for name in ["Łukasz", "Søren", "Ælfred"] {
    tab.type("Name", name)
    _ = download_svg(tab)
  }

  tab.type("Name", "Michał")
  tab.click("Flip")
  _ = download_png(tab)
  expect tab.downloads().map(file => copy file.name) == [
    "octopus-lukasz.svg", "octopus-soren.svg", "octopus-aelfred.svg", "octopus-michal-flipped.png",
  ]
}

test "every letter and digit that the page draws is in a file's name, in plain letters" {
  for code in 0..0x2100 {
    typed = "{Char(code)}"
    drawn = spell(typed).signs
      .count(sign => unicode.is_letter(sign.character) or sign.character.is_digit())
    if drawn == 0 { continue }
    plain = file_stem(typed).strip_prefix("octopus-") else ""
    expect plain.size >= drawn
    expect plain.bytes.all(byte => byte is 'a'..='z' | '0'..='9')
  }
}
