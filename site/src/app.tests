import test_tabs { css }
import ./page { color_at, open_page, settle }

with test_tabs

const paper = "#f7eedb"
const skin = "#e0532f"
const teal = "#17565c"

test "the page opens on an octopus that holds a name" {
  tab = open_page()
  expect tab.attribute(css("canvas"), "aria-label")
    == "An octopus in the round frame, holding the name Nemo"
  expect color_at(tab, 500, 320) == skin
  expect color_at(tab, 10, 10) == paper
}

test "a new name and frame are drawn" {
  tab = open_page()
  expect color_at(tab, 100, 925) == paper and color_at(tab, 254, 687) == teal
  tab.type("Name", "I")
  tab.click("Arch")
  settle()
  expect color_at(tab, 100, 925) != paper and color_at(tab, 254, 687) != teal
  expect color_at(tab, 500, 735) == teal
}

test "the ink and the water change at once" {
  tab = open_page()
  tab.click("Indigo")
  expect color_at(tab, 500, 320) == "#4f7cba"
  tab.click("Plate")
  tab.click("Clear")
  settle()
  expect color_at(tab, 118, 500) == "#f4f1e8"
  tab.click("Deep")
  expect color_at(tab, 118, 500) != "#f4f1e8"
}

test "the page says what it couldn't draw of a name" {
  tab = open_page()
  expect tab.texts(css("#name-notes p")).is_empty()
  tab.type("Name", "Maximiliana 李 Jones")
  expect tab.texts(css("#name-notes p"))
    == ["Left out, since it isn't in this alphabet: 李", "Only the first 12 letters fit."]
}
