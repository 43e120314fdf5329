import json
import test_tabs { css, role }
import ./design { Design, Scene }
import ./name { set_name }
import ./page {
  along_last_stroke, color_at, copy_link, is_at, is_chosen, link_with, open_design, open_page,
  point_at, settle, shows,
}
import ./samples { with_every_verdict }

with test_tabs

test "Undo and Redo step through the changes, by button or by key" {
  tab = open_page()
  expect tab.is_disabled("Undo") and tab.is_disabled("Redo")
  tab.click("Round")
  expect tab.is_disabled("Undo")
  tab.click("Heart")
  tab.click("Rose")
  tab.click("Undo")
  expect tab.texts(css(".held strong")) == ["Key", "Anchor"]
  tab.press("ctrl+z")
  expect is_chosen(tab, "Round") and tab.is_disabled("Undo")
  tab.press("ctrl+shift+z")
  expect is_chosen(tab, "Heart")
  tab.click("Redo")
  expect tab.texts(css(".held strong")) == ["Key", "Anchor", "Rose"]
}

test "Guides is no step of Undo and isn't kept, but a new ink ends Redo and is kept" {
  tab = open_page()
  for label in ["Heart", "Undo", "Guides"] { tab.click(label) }
  expect is_chosen(tab, "Guides") and tab.is_enabled("Redo") and tab.is_disabled("Undo")
  tab.click("Indigo")
  expect tab.is_disabled("Redo")
  tab.reload()
  expect is_chosen(tab, "Round") and is_chosen(tab, "Indigo") and not is_chosen(tab, "Guides")
}

test "Regrow goes round from the last seed to the first, and Undo goes back" {
  set_time_limit(2m)
  tab = open_page(address: link_with(`{"scene":{"seed":65535}}`))
  tab.click("Regrow")
  expect shows(tab, Design { scene: Scene { seed: 0 } })
  tab.click("Undo")
  expect shows(tab, Design { scene: Scene { seed: 65_535 } })
}

test "a name that's typed letter by letter is one step" {
  tab = open_page()
  for name in ["A", "Ad", "Ada"] { tab.type("Name", name) }
  tab.click("Undo")
  expect tab.value("Name") == "Nemo" and tab.is_disabled("Undo")
}

test "an Undo in the middle of a drag calls the drag off" {
  tab = open_page()
  tab.click("Regrow")
  point_at(tab, 165, 470)
  tab.pointer_down()
  point_at(tab, 270, 260)
  tab.press("ctrl+z")
  tab.pointer_up()
  expect is_at(tab, "Move the key", 165, 470) and tab.is_enabled("Redo")
}

test "the design is still there after a reload, and each dial keeps its own setting" {
  tab = open_page()
  tab.type("Curl", "10")
  tab.type("Taper", "20")
  tab.type("Tangle", "30")
  tab.click("Rose")
  tab.click("Undo")
  tab.reload()
  expect ["Curl", "Taper", "Tangle"].map(dial => tab.value(dial)) == ["10", "20", "30"]
  expect tab.is_visible("2 of 5")
}

test "a link opens the same design, and Undo brings back the one that it replaced" {
  tab = open_page()
  tab.type("Name", "Zoë & Al #1")
  tab.click("Shield")
  link = copy_link(tab)
  expect tab.is_visible("Copied a link to this design.")
  tab.type("Name", "Mine")

  tab.visit(link)
  expect tab.value("Name") == "Zoë & Al #1" and is_chosen(tab, "Shield")
  expect tab.address() == "/"
  tab.click("Undo")
  expect tab.value("Name") == "Mine"
}

test "a link carries every choice in the design" {
  design = Design { scene: with_every_verdict, ink: :indigo, water: :deep }
  tab = open_design(design)
  expect copy_link(tab) == "/?design={json.encode(design).percent_encode()}"
  expect json.decode<Design>(json.encode(design)) == design
}

test "a broken link is reported, and changes nothing" {
  twins =
    `{"scene":{"items":[{"kind":"key","spot":{"x":1,"y":1}},{"kind":"key","spot":{"x":9,"y":9}}]}}`
  tab = open_page(address: link_with(each("nonsense", `{"scene":{"curl":900}}`, twins)))
  expect tab.is_visible("That link doesn't hold a design that this page can read.")
  expect tab.value("Curl") == "60" and tab.is_disabled("Undo")
}

test "a link with six objects is reported, and the design on the page stays" {
  items = ["key", "anchor", "quill", "bottle", "rose", "dagger"].map(
    kind => `{"kind":"` + kind + `","spot":{"x":200,"y":400}}`
  )
  tab = open_page()
  tab.type("Name", "Mine")
  tab.visit(link_with(`{"scene":{"items":[` + items.join(",") + "]}}"))
  expect tab.is_visible("That link doesn't hold a design that this page can read.")
  expect tab.value("Name") == "Mine"
}

test "the page still works when nothing can be saved" {
  tab = open_page()
  tab.set_storage_full(true)
  tab.click("Rose")
  settle()
  expect tab.texts(css(".held span"))[2].starts_with("Held by arm")
}

test "the guides tint the middle of a letter, and not its head" {
  tab = open_page()
  tab.click("Plate")
  tab.type("Name", "I")
  settle()
  teal = "#17565c"
  tab.click("Guides")
  expect color_at(tab, 500, 715) != teal and color_at(tab, 500, 672) == teal
  tab.click("Guides")
  expect color_at(tab, 500, 715) == teal
}

test "each time that a dial is let go is a step of its own" {
  tab = open_page()
  tab.press_in("Curl", "right")
  tab.press_in("Curl", "right")
  expect tab.value("Curl") == "70"
  tab.click("Undo")
  expect tab.value("Curl") == "65"
}

test "the guides tint the tail of a Q, which is in full view without them" {
  tab = open_page()
  tab.type("Name", "Quinn")
  tab.click("Heart")
  settle()
  tail = along_last_stroke(set_name("Quinn", :heart)[0], 0.6)
  expect color_at(tab, tail.x, tail.y) == "#17565c"
  tab.click("Guides")

  // That's the letter's teal under a wash of brass.
  expect color_at(tab, tail.x, tail.y) == "#758054"
}

test "the guides tint a dot below, a hook, a horn and the bar of a Đ" {
  set_time_limit(2m)
  tab = open_page()
  tab.type("Name", "ĐẠẢƠ")
  settle()
  letters = set_name("ĐẠẢƠ", :round)
  spots = letters.map(letter => along_last_stroke(letter, 0.5))
  expect spots.all(spot => color_at(tab, spot.x, spot.y) == "#17565c")
  tab.click("Guides")
  expect spots.map(spot => color_at(tab, spot.x, spot.y)) == List.filled(4, "#758054")
}

test "someone with only a keyboard is told that the arrow keys move things, and what an ink is called" {
  tab = open_page()
  tab.press("tab")
  settle()
  expect tab.is_focused("Move the head") and tab.is_visible("Drag, or use the arrow keys")
  tab.press_in("Vermilion", "tab")
  settle()
  expect tab.is_focused(role(:button, "Indigo")) and tab.texts(role(:tooltip)) == ["Indigo"]
}

test "no hint is in a title, which only a mouse can bring up" {
  expect open_page().count(css("main [title]")) == 0
}
