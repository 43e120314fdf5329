import test_tabs { css, role }
import ./design { Design, Scene }
import ./page { is_at, is_chosen, link_with, open_page, point_at, settle, shows }

with test_tabs

test "Undo and Redo step through the changes, by button or by key" {
  tab = open_page()
  expect tab.is_disabled("Undo") and tab.is_disabled("Redo")
  tab.click("Round")
  expect tab.is_disabled("Undo")
  tab.click("Heart")
  tab.click("Rose")
  tab.click("Undo")
  expect tab.texts(css(".held strong")) == ["Key", "Anchor"]
  tab.press("ctrl+z")
  expect is_chosen(tab, "Round") and tab.is_disabled("Undo")
  tab.press("ctrl+shift+z")
  expect is_chosen(tab, "Heart")
  tab.click("Redo")
  expect tab.texts(css(".held strong")) == ["Key", "Anchor", "Rose"]
}

test "Guides is no step of Undo and isn't kept, but a new ink ends Redo and is kept" {
  tab = open_page()
  for label in ["Heart", "Undo", "Guides"] { tab.click(label) }
  expect is_chosen(tab, "Guides") and tab.is_enabled("Redo") and tab.is_disabled("Undo")
  tab.click("Indigo")
  expect tab.is_disabled("Redo")
  tab.reload()
  expect is_chosen(tab, "Round") and is_chosen(tab, "Indigo") and not is_chosen(tab, "Guides")
}

test "Regrow goes round from the last seed to the first, and Undo goes back" {
  set_time_limit(2m)
  tab = open_page(address: link_with(`{"scene":{"seed":65535}}`))
  tab.click("Regrow")
  expect shows(tab, Design { scene: Scene { seed: 0 } })
  tab.click("Undo")
  expect shows(tab, Design { scene: Scene { seed: 65_535 } })
}

test "a name that's typed letter by letter is one step" {
  tab = open_page()
  for name in ["A", "Ad", "Ada"] { tab.type("Name", name) }
  tab.click("Undo")
  expect tab.value("Name") == "Nemo" and tab.is_disabled("Undo")
}

test "an Undo in the middle of a drag calls the drag off" {
  tab = open_page()
  tab.click("Regrow")
  point_at(tab, 165, 470)
  tab.pointer_down()
  point_at(tab, 270, 260)
  tab.press("ctrl+z")
  tab.pointer_up()
  expect is_at(tab, "Move the key", 165, 470) and tab.is_enabled("Redo")
}

test "the design is still there after a reload, and each dial keeps its own setting" {
  tab = open_page()
  tab.type("Curl", "10")
  tab.type("Taper", "20")
  tab.type("Tangle", "30")
  tab.click("Rose")
  tab.click("Undo")
  tab.reload()
  expect ["Curl", "Taper", "Tangle"].map(dial => tab.value(dial)) == ["10", "20", "30"]
  expect tab.is_visible("2 of 5")
}

test "the page still works when nothing can be saved" {
  tab = open_page()
  tab.set_storage_full(true)
  tab.click("Rose")
  settle()
  expect tab.texts(css(".held span"))[2].starts_with("Held by arm")
}

test "each time that a dial is let go is a step of its own" {
  tab = open_page()
  tab.press_in("Curl", "right")
  tab.press_in("Curl", "right")
  expect tab.value("Curl") == "70"
  tab.click("Undo")
  expect tab.value("Curl") == "65"
}

test "someone with only a keyboard is told that the arrow keys move things, and what an ink is called" {
  tab = open_page()
  tab.press("tab")
  settle()
  expect tab.is_focused("Move the head") and tab.is_visible("Drag, or use the arrow keys")
  tab.press_in("Vermilion", "tab")
  settle()
  expect tab.is_focused(role(:button, "Indigo")) and tab.texts(role(:tooltip)) == ["Indigo"]
}

test "no hint is in a title, which only a mouse can bring up" {
  expect open_page().count(css("main [title]")) == 0
}
