// Checks the motto's controls, and that the page, its link and its downloads keep what they choose.
import test_tabs { BrowserTab, becomes_true, css }
import ./draw_frame { draw_frame }
import ./layout { lay_out }
import ./page { color_at, open_design, open_page, settle }
import ./picture { Picture }
import ./svg { svg_file }

with test_tabs

fn downloaded_svg(tab: BrowserTab) -> Text {
  before = tab.downloads().size
  tab.click("Download SVG")
  expect becomes_true(2s, () => tab.downloads().size > before)
  tab.downloads()[before].text()
}

fn svg_of(design: Design) -> Text {
  marks = draw_frame(design.scene.frame.outline(), design.water)
    + Picture.of(design.scene).marks(design.ink, design.water)
  svg_file(marks, design.ink)
}

fn is_chosen(tab: BrowserTab, label: Str) -> Bool { tab.attribute(label, "aria-pressed") == "true" }

test "the motto is empty at first and goes at the top, and a button fills in Ex Libris" {
  tab = open_page()
  expect tab.value("Motto") == "" and is_chosen(tab, "Top") and not is_chosen(tab, "Foot")
  tab.click("Ex Libris")
  expect tab.value("Motto") == "Ex Libris"
  expect tab.attribute(css("canvas"), "aria-label")
    == "An octopus in the round frame, holding the name Nemo, with the motto Ex Libris"
  tab.click("Undo")
  expect tab.value("Motto") == ""
}

test "a motto that's typed letter by letter is one step, apart from the name's" {
  tab = open_page()
  tab.type("Name", "Ada")
  for motto in ["H", "Ho", "Hope"] { tab.type("Motto", motto) }
  tab.click("Undo")
  expect tab.value("Motto") == "" and tab.value("Name") == "Ada"
}

test "the name and the motto each have their own note" {
  set_time_limit(2m)
  tab = open_page()
  cut_off = "Some letters are cut off, since a line holds only"
  for (name, motto, name_notes, motto_notes) in [
    ("Margaret Thompson", "From the library of", "", ""),
    ("Jo Smith-Featherstone", "Not all those who wander are lost", "", "{cut_off} 24."),
    (
      "Anna Featherstonehaugh",
      "Иван",
      "{cut_off} 12.",
      "Left out, since it isn't in this alphabet: ИВАН",
    ),
    ("Featherstonehaugh Jo", "Þrek", "{cut_off} 12.", "Þ is drawn as TH."),
  ] {
    tab.type("Name", name)
    tab.type("Motto", motto)
    expect tab.texts(css("#name-notes p")).join(" ") == name_notes
    expect tab.texts(css("#motto-notes p")).join(" ") == motto_notes
  }
}

test "each field takes as much as can be drawn, with two marks typed after every letter" {
  tab = open_page()
  line = "e\u{323}\u{302}".repeat(12)
  (field, text) = each(("Name", "{line} {line}"), ("Motto", line + line))
  tab.type(field, text)
  tab.reload()
  expect tab.value(field) == text and tab.count(css(".notes p")) == 0
}

test "Mom's dates are kept by a reload, a link and Undo, and clearing them brings her picture back" {
  set_time_limit(3m)
  plain = Design { scene: Scene { frame: :heart, name: "Mom" }, ink: :black, water: :deep }
  dated = Design {
    ..plain,
    scene: Scene { ..plain.scene, motto: "1950 - 2020", motto_place: :foot },
  }

  wanted = svg_of(dated)
  tab = open_design(plain)
  tab.type("Motto", "1950 - 2020")
  tab.click("Foot")
  settle()
  one = (lay_out(dated.scene).ribbon else panic("there's no ribbon")).letters[0]
  stem = (one.shapes[0][one.shapes[0].size / 4] + one.shapes[0][one.shapes[0].size * 3 / 4]) / 2.0
  expect color_at(tab, stem.x, stem.y) == "#000000"
    and color_at(tab, stem.x - 14.0, stem.y) == "#ffffff"

  tab.reload()
  is_reloaded = downloaded_svg(tab) == wanted
  tab.click("Copy link")
  (_, query) = (tab.copied() else "").cut('?')
  tab.type("Motto", "Other")
  tab.visit("/?{query else ""}")
  is_linked = downloaded_svg(tab) == wanted
  tab.click("Top")
  is_moved = downloaded_svg(tab) != wanted
  tab.click("Undo")
  is_undone = is_chosen(tab, "Foot") and downloaded_svg(tab) == wanted
  tab.type("Motto", "")
  is_cleared = downloaded_svg(tab) == svg_of(plain)
  expect is_reloaded and is_linked and is_moved and is_undone and is_cleared
}

test "a link from before there were mottoes opens with none" {
  tab = open_page()
  tab.click("Ex Libris")
  tab.click("Foot")
  tab.visit("/?design={`{"scene":{"frame":"heart","name":"Mom"},"ink":"black"}`.percent_encode()}")
  expect tab.value("Name") == "Mom" and tab.value("Motto") == "" and is_chosen(tab, "Top")
}

test "the guides tint the middle of a motto's letter" {
  scene = Scene { frame: :plate, motto: "I" }
  stem = (lay_out(scene).ribbon else panic("there's no ribbon")).letters[0].bounds.center()
  tab = open_design(Design { scene })
  expect color_at(tab, stem.x, stem.y) == "#17565c"
  tab.click("Guides")
  expect color_at(tab, stem.x, stem.y) == "#758054"
}
