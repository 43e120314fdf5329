// Checks the motto's controls, and that the page, its link and its downloads keep what they choose.
import test_tabs { css }
import ./layout { lay_out }
import ./page { color_at, copy_link, is_chosen, open_design, open_page, settle, shows }

with test_tabs

test "the motto is empty at first and goes at the top, and a button fills in Ex Libris" {
  tab = open_page()
  expect tab.value("Motto") == "" and is_chosen(tab, "Top") and not is_chosen(tab, "Foot")
  tab.click("Ex Libris")
  expect tab.value("Motto") == "Ex Libris"
  expect tab.attribute(css("canvas"), "aria-label")
    == "An octopus in the round frame, holding the name Nemo, with the motto Ex Libris"
  tab.click("Undo")
  expect tab.value("Motto") == ""
}

test "a motto that's typed letter by letter is one step, apart from the name's" {
  tab = open_page()
  tab.type("Name", "Ada")
  for motto in ["H", "Ho", "Hope"] { tab.type("Motto", motto) }
  tab.click("Undo")
  expect tab.value("Motto") == "" and tab.value("Name") == "Ada"
}

test "the page says what it couldn't draw of a name" {
  tab = open_page()
  expect tab.texts(css("#name-notes p")).is_empty()
  tab.type("Name", "Maximiliana 李 Featherstonehaugh")
  expect tab.texts(css("#name-notes p")) == [
    "Left out, since it isn't in this alphabet: 李",
    "Some letters are cut off, since a line holds only 12.",
  ]
}

test "the page says what was typed and what was drawn, when a letter is drawn more plainly" {
  tab = open_page()
  (name, notes) = each(
    ("\u{1E34}alil", "\u{1E34} is drawn as K."),
    ("a\u{300}\u{301}\u{303}", "À\u{301}\u{303} is drawn as À\u{301}."),
    ("Sœur", "Œ is drawn as OE."),
    ("Ɗanjuma", "Ɗ is drawn as D."),
    ("Þórunn Þórsd", "Þ is drawn as TH."),
    (
      "Þórunn Þórsdóttir Ek",
      "Þ is drawn as TH. Some letters are cut off, since a line holds only 12.",
    ),
    (
      "Ħal ♥ Þór",
      "Ħ is drawn as H. Þ is drawn as TH. Left out, since it isn't in this alphabet: ♥",
    ),
  )

  tab.type("Name", name)
  expect tab.texts(css("#name-notes p")).join(" ") == notes
}

test "there's no note under a name that's drawn as it was typed" {
  set_time_limit(2m)
  tab = open_page()
  for name in "Việt, Phạm Thảo, Trường, Đức, Đorđe, Sigurður, Olúṣẹ́gun, Nguyễn, Strauß".split(',') {
    tab.type("Name", "Иван")
    expect tab.texts(css("#name-notes p")) == ["Left out, since it isn't in this alphabet: ИВАН"]
    tab.type("Name", name.trim())
    expect tab.texts(css("#name-notes p")).is_empty()
  }
}

test "the name and the motto each have their own note" {
  set_time_limit(2m)
  tab = open_page()
  cut_off = "Some letters are cut off, since a line holds only"
  for (name, motto, name_notes, motto_notes) in [
    ("Margaret Thompson", "From the library of", "", ""),
    ("Jo Smith-Featherstone", "Not all those who wander are lost", "", "{cut_off} 24."),
    (
      "Anna Featherstonehaugh",
      "Иван",
      "{cut_off} 12.",
      "Left out, since it isn't in this alphabet: ИВАН",
    ),
    ("Featherstonehaugh Jo", "Þrek", "{cut_off} 12.", "Þ is drawn as TH."),
  ] {
    tab.type("Name", name)
    tab.type("Motto", motto)
    expect tab.texts(css("#name-notes p")).join(" ") == name_notes
    expect tab.texts(css("#motto-notes p")).join(" ") == motto_notes
  }
}

test "each field takes as much as can be drawn, with two marks typed after every letter" {
  tab = open_page()
  line = "e\u{323}\u{302}".repeat(12)
  (field, text) = each(("Name", "{line} {line}"), ("Motto", line + line))
  tab.type(field, text)
  tab.reload()
  expect tab.value(field) == text and tab.count(css(".notes p")) == 0
}

test "Mom's dates are kept by a reload, a link and Undo, and clearing them brings her picture back" {
  set_time_limit(3m)
  plain = Design { scene: Scene { frame: :heart, name: "Mom" }, ink: :black, water: :deep }
  dated = Design {
    ..plain,
    scene: Scene { ..plain.scene, motto: "1950 - 2020", motto_place: :foot },
  }

  tab = open_design(plain)
  tab.type("Motto", "1950 - 2020")
  tab.click("Foot")
  settle()
  one = (lay_out(dated.scene).ribbon else panic("there's no ribbon")).letters[0]
  stem = (one.shapes[0][one.shapes[0].size / 4] + one.shapes[0][one.shapes[0].size * 3 / 4]) / 2.0
  expect color_at(tab, stem.x, stem.y) == "#000000"
    and color_at(tab, stem.x - 14.0, stem.y) == "#ffffff"

  tab.reload()
  expect shows(tab, dated)
  link = copy_link(tab)
  tab.type("Motto", "Other")
  tab.visit(link)
  expect shows(tab, dated)
  tab.click("Top")
  expect not shows(tab, dated)
  tab.click("Undo")
  expect is_chosen(tab, "Foot") and shows(tab, dated)
  tab.type("Motto", "")
  expect shows(tab, plain)
}
