import test_tabs
import ./design { Design, Scene }
import ./holds { can_reach }
import ./layout { lay_out }
import ./name { set_name }
import ./page { along_last_stroke, color_at, open_design, open_page, settle }

test "the line of reach parts what an arm can hold from what none can" {
  hub = point(400, 350)
  roots = all_arms.map(number => root_of(hub, number))
  for spot in limit_of_reach(hub) {
    outward = (spot - hub).unit()
    expect roots.any(root => can_reach(root, spot - outward))
    expect not roots.any(root => can_reach(root, spot + outward))
  }
}

test "the guides tint the middle of a letter, and not its head" with test_tabs {
  tab = open_page()
  tab.click("Plate")
  tab.type("Name", "I")
  settle()
  teal = "#17565c"
  tab.click("Guides")
  expect color_at(tab, 500, 715) != teal and color_at(tab, 500, 672) == teal
  tab.click("Guides")
  expect color_at(tab, 500, 715) == teal
}

test "the guides tint the tail of a Q, which is in full view without them" with test_tabs {
  tab = open_page()
  tab.type("Name", "Quinn")
  tab.click("Heart")
  settle()
  tail = along_last_stroke(set_name("Quinn", :heart)[0], 0.6)
  expect color_at(tab, tail.x, tail.y) == "#17565c"
  tab.click("Guides")

  // That's the letter's teal under a wash of brass.
  expect color_at(tab, tail.x, tail.y) == "#758054"
}

test "the guides tint a dot below, a hook, a horn and the bar of a Đ" with test_tabs {
  set_time_limit(2m)
  tab = open_page()
  tab.type("Name", "ĐẠẢƠ")
  settle()
  letters = set_name("ĐẠẢƠ", :round)
  spots = letters.map(letter => along_last_stroke(letter, 0.5))
  expect spots.all(spot => color_at(tab, spot.x, spot.y) == "#17565c")
  tab.click("Guides")
  expect spots.map(spot => color_at(tab, spot.x, spot.y)) == List.filled(4, "#758054")
}

test "the guides tint the middle of a motto's letter" with test_tabs {
  scene = Scene { frame: :plate, motto: "I" }
  stem = (lay_out(scene).ribbon else panic("there's no ribbon")).letters[0].bounds.center()
  tab = open_design(Design { scene })
  expect color_at(tab, stem.x, stem.y) == "#17565c"
  tab.click("Guides")
  expect color_at(tab, stem.x, stem.y) == "#758054"
}
