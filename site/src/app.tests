import test_tabs { css, open_tab, wait }
import ./design { Scene }
import ./geometry { point }
import ./name { set_name }
import ./page { color_at, open_page, settle }
import ./picture { Picture, tone_at }

with test_tabs

const paper = "#f7eedb"
const line = "#1d1715"
const skin = "#e0532f"
const teal = "#17565c"

test "the page opens on an octopus that holds a name" {
  tab = open_page()
  expect tab.attribute(css("canvas"), "aria-label")
    == "An octopus in the round frame, holding the name Nemo"
  expect color_at(tab, 500, 320) == skin
  expect color_at(tab, 10, 10) == paper
}

test "a new name and frame are drawn" {
  tab = open_page()
  expect color_at(tab, 100, 925) == paper and color_at(tab, 254, 687) == teal
  tab.type("Name", "I")
  tab.click("Arch")
  settle()
  expect color_at(tab, 100, 925) != paper and color_at(tab, 254, 687) != teal
  expect color_at(tab, 500, 735) == teal
}

test "the ink and the water change at once" {
  tab = open_page()
  tab.click("Indigo")
  expect color_at(tab, 500, 320) == "#4f7cba"
  tab.click("Plate")
  tab.click("Clear")
  settle()
  expect color_at(tab, 118, 500) == "#f4f1e8"
  tab.click("Deep")
  expect color_at(tab, 118, 500) != "#f4f1e8"
}

test "the canvas shows each of the eight arms where it was grown" {
  set_time_limit(2m)
  tab = open_page()
  tab.type("Tangle", "80")
  tab.click("Regrow")
  settle()
  picture = Picture.of(Scene { tangle: 80, seed: 2 })
  marks = picture.marks(:vermilion, :waves)
  for arm in picture.octopus.arms {
    // A pixel is wider than a point, so find a place with bare skin all round it.
    around = [point(0, 0), point(2, 2), point(-2, 2), point(2, -2), point(-2, -2)]
    bare = arm.beads[15..].first_where(
      bead => around.all(step => tone_at(marks, bead.center + step) == :skin)
    ) else panic("an arm has no skin showing")
    expect color_at(tab, bare.center.x, bare.center.y) == skin
  }
}

test "the canvas has the pen lines of the frame, the name, the head and an object" {
  tab = open_page()
  for label in ["Plate", "Clear"] { tab.click(label) }
  tab.type("Name", "I")
  settle()
  expect color_at(tab, 500, 48) == line and color_at(tab, 524.2, 715) == line
  expect color_at(tab, 552, 291) == line

  bow = Picture.of(Scene { frame: :plate, name: "I" }).octopus.layout.props[0]
    .on_sheet(point(0, -95))
  expect color_at(tab, bow.x, bow.y) == "#e9b44c"
}

test "the arms unfurl over a second or so" {
  set_time_limit(2m)
  far_along = Picture.of(Scene {}).octopus.arms[0].beads[90].center
  tab = open_tab("/")
  tab.set_frame_rate(5)
  wait(150ms)
  expect color_at(tab, 500, 320) == skin
  before = color_at(tab, far_along.x, far_along.y)
  wait(2s)
  grown = color_at(open_page(), far_along.x, far_along.y)
  expect before != grown and color_at(tab, far_along.x, far_along.y) == grown
}

test "the page fits a phone" {
  tab = open_page()
  tab.resize(360, 740)
  for label in ["Quill", "Rose", "Candle"] { tab.click(label) }
  expect not tab.overflows_horizontally(css("html"))
  expect tab.bounding_box(css("canvas")).width > 320.0
}

test "nothing panics under random use" {
  set_time_limit(2m)
  open_page().run_random_steps(25)
}

test "in Black on Deep water, the name is a solid white shape" {
  tab = open_page()
  tab.type("Name", "Zoë O'Neil")
  for label in ["Arch", "Black", "Deep"] { tab.click(label) }
  settle()
  letters = set_name("Zoë O'Neil", :arch)
  stem = letters[7].bounds.center()
  expect color_at(tab, stem.x, stem.y) == "#ffffff"

  // Just past its edge is black, whether there's water or an arm behind it.
  rim = point(stem.x + 14.0, stem.y)
  expect color_at(tab, rim.x, rim.y) == "#000000"
  tab.click("Clear")
  expect color_at(tab, stem.x, stem.y) == "#000000"
}

test "in a narrow window, no control that has the focus is hidden under the sheet" {
  set_time_limit(2m)
  tab = open_page()
  (width, height) = each((390, 800), (480, 720), (320, 704))
  tab.resize(width, height)
  tab.focus("Deep")
  while not tab.is_focused("Name") {
    desk = tab.bounding_box(css(".desk"))
    control = tab.bounding_box(css(":focus"))
    expect desk.y + desk.height <= control.y + 1.0
      and control.y + control.height <= F64(height) + 1.0
    tab.press("shift+tab")
  }
}
