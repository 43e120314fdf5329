import test_tabs
import unicode
import ./design { Design, Scene }
import ./inks { Tone }
import ./layout { lay_out }
import ./name { set_name }
import ./page {
  along_last_stroke, color_at, compare_png, download_png, download_svg, is_svg_of, open_design,
  open_page, settle, shows,
}
import ./png { Png }

with test_tabs

test "the SVG is of the latest design without its guides, even if it's asked for before the arms have grown" {
  tab = open_page()
  tab.click("Verdigris")
  tab.click("Deep")
  tab.click("Guides")
  tab.type("Curl", "20")
  tab.type("Name", "Zoë/Al")
  file = download_svg(tab)
  scene = Scene { name: "Zoë/Al", curl: 20 }
  expect file.name == "octopus-zoeal.svg"
  expect is_svg_of(file, Design { scene, ink: :verdigris, water: :deep })
}

// legibility.tests checks the marks of this scene, and the PNG is painted from the same ones.
test "Elizabeth's feet show on the page after each Regrow, and the SVG is of that picture" {
  set_time_limit(2m)
  letters = set_name("Elizabeth", :round)
  tab = open_page()
  tab.type("Name", "Elizabeth")
  for presses in 0..=5 {
    if presses > 0 { tab.click("Regrow") }
    settle()
    for letter in [0, 1, 3, 6] {
      toe = along_last_stroke(letters[letter], 0.75)
      expect color_at(tab, toe.x, toe.y) == "#17565c"
    }
  }

  expect shows(tab, Design { scene: Scene { name: "Elizabeth", seed: 6 } })
}

test "a download in Black on Deep water has the white name that the page shows" {
  tab = open_page()
  for label in ["Black", "Deep"] { tab.click(label) }
  expect shows(tab, Design { ink: :black, water: :deep })
}

test "the PNG is 3000 pixels square" {
  tab = open_page()
  tab.type("Name", "")
  file = download_png(tab)
  expect file.name == "octopus.png" and file.body[1..4] == "PNG".bytes
  expect file.body.be32(16) == 3000 and file.body.be32(20) == 3000
}

test "the PNG has the colors that a plain painter gives the design, and none of the guides" {
  set_time_limit(3m)
  design = Design { scene: Scene { name: "Zoë", tangle: 80 }, ink: :verdigris, water: :waves }
  tab = open_design(design)
  tab.click("Guides")
  seen = compare_png(download_png(tab), design, 47)
  expect seen.size > 3000 and Tone.all.all(tone => seen.has(tone))
}

test "the PNG shows the ribbon, and is named for the name alone" {
  set_time_limit(3m)
  scene = Scene { name: "Margaret Thompson", motto: "Ex Libris" }
  file = download_png(open_design(Design { scene }))
  expect file.name == "octopus-margaretthompson.png"

  // The rope would be here, but for the ribbon.
  image = Png.read(file.body)
  letter = (lay_out(scene).ribbon else panic("there's no ribbon")).letters[3]
  stem = along_last_stroke(letter, 0.5) * 3.0
  (x, y) = (stem.x.to_int_clamped(), stem.y.to_int_clamped())
  expect image.color_at(x, y) == "#17565c" and image.color_at(x - 28, y) == "#f7eedb"
}

test "both downloads show the flipped picture, and say so in their names" {
  set_time_limit(3m)
  nina = Design { scene: Scene { name: "Nina", motto: "Hold fast" } }
  nina_flipped = Design { scene: nina.scene.flipped() }
  tab = open_design(nina)
  tab.click("Flip")
  (svg, png) = (download_svg(tab), download_png(tab))
  expect (svg.name, png.name) == ("octopus-nina-flipped.svg", "octopus-nina-flipped.png")
  expect is_svg_of(svg, nina_flipped)
  expect compare_png(png, nina_flipped, 149).size > 900
}

test "a file is named for the letters of the name, without their marks" {
  tab = open_page()
  tab.type("Name", "Việt")
  expect download_png(tab).name == "octopus-viet.png"
  expect file_stem("Đức") == "octopus-duc" and file_stem("Sigurður") == "octopus-sigurdur"
}

expect file_stem("Margaret Thompson") == "octopus-margaretthompson"

test "a file's name has Ł as l, Ø as o and Æ as ae" {
  set_time_limit(3m)
  tab = open_page()
  for name in ["Łukasz", "Søren", "Ælfred"] {
    tab.type("Name", name)
    _ = download_svg(tab)
  }

  tab.type("Name", "Michał")
  tab.click("Flip")
  _ = download_png(tab)
  expect tab.downloads().map(file => copy file.name) == [
    "octopus-lukasz.svg", "octopus-soren.svg", "octopus-aelfred.svg", "octopus-michal-flipped.png",
  ]
}

test "a file's name leaves out punctuation, and whatever isn't drawn" {
  set_time_limit(3m)
  tab = open_page()
  for name in ["J.R. & Co", "Anne-Marie 1987", "♥"] {
    tab.type("Name", name)
    _ = download_svg(tab)
  }

  tab.click("Flip")
  _ = download_svg(tab)
  expect tab.downloads().map(file => copy file.name)
    == ["octopus-jrco.svg", "octopus-annemarie1987.svg", "octopus.svg", "octopus-flipped.svg"]
}

test "every letter and digit that the page draws is in a file's name, in plain letters" {
  for code in 0..0x2100 {
    typed = "{Char(code)}"
    drawn = spell(typed).signs
      .count(sign => unicode.is_letter(sign.character) or sign.character.is_digit())
    if drawn == 0 { continue }
    plain = file_stem(typed).strip_prefix("octopus-") else ""
    expect plain.size >= drawn
    expect plain.bytes.all(byte => byte is 'a'..='z' | '0'..='9')
  }
}
