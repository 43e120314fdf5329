// Checks Flip on the page, and in what leaves it.
import test_tabs { BrowserTab, css }
import ./design { Design, Item, Scene, Spot }
import ./geometry { point }
import ./octopus { Octopus }
import ./page {
  color_at, copy_link, download_png, download_svg, drag, is_at, is_chosen, middle_on_sheet,
  open_design, open_page, saved_design, settle, shows,
}

with test_tabs

fn flip(tab: BrowserTab) {
  tab.click("Flip")
  settle()
}

test "Flip takes the key and the anchor across, with their arms, and Guides follows" {
  set_time_limit(2m)
  tab = open_page()
  tab.type("Name", "")
  expect not is_chosen(tab, "Flip")
  flip(tab)
  expect is_chosen(tab, "Flip")
    and shows(tab, Design { scene: Scene { name: "", is_flipped: true } })
  expect tab.attribute(css("canvas"), "aria-label") == "A flipped octopus in the round frame"
  expect is_at(tab, "Move the key", 835, 470) and is_at(tab, "Move the anchor", 175, 450)
  expect tab.texts(css(".held span")) == ["Held by arm 2", "Held by arm 7"]

  // A number is on a dark pill with a pale rim, at its arm's tip.
  tip = Octopus(Scene { name: "" }).arms[1].tip().mirrored()
  tab.click("Guides")
  expect tip.x > 800.0
  expect [13.0, 17.5].map(down => color_at(tab, tip.x, tip.y + down)) == ["#1d1715", "#f7eedb"]
}

const nina = Design { scene: Scene { name: "Nina", motto: "Hold fast" } }
const nina_flipped = Design { scene: nina.scene.flipped() }

test "a reload and a link keep the flip, a second one takes it back, and each is one step of Undo" {
  set_time_limit(3m)
  tab = open_design(nina)
  flip(tab)
  link = copy_link(tab)
  if each(true, false) {
    tab.reload()
  } else {
    tab.click("Regrow")
    flip(tab)
    tab.visit(link)
  }

  expect is_chosen(tab, "Flip") and shows(tab, nina_flipped)
  flip(tab)
  expect not is_chosen(tab, "Flip") and shows(tab, nina)
  expect download_png(tab).name == "octopus-nina.png"
  tab.click("Undo")
  expect is_chosen(tab, "Flip") and shows(tab, nina_flipped)
}

test "a drag, an arrow key and a turn go the way that they look, while it's flipped" {
  tab = open_page()
  tab.type("Name", "")
  flip(tab)
  drag(tab, (835.0, 470.0), (700.0, 700.0))
  expect is_at(tab, "Move the key", 700, 700)
  tab.press_in("Move the key", "right")
  expect is_at(tab, "Move the key", 720, 700)

  // The key leaned 10 degrees to the right, so its bow goes from there to 30.
  tab.click("Turn the key right")
  settle()
  bow = point(720, 700) + point(0, -95).turned(30.0.to_radians())
  expect color_at(tab, bow.x, bow.y) == "#e9b44c" and is_chosen(tab, "Flip")
  flip(tab)
  expect is_at(tab, "Move the key", 280, 700) and is_at(tab, "Move the anchor", 825, 450)
}

test "a turn and a turn back, while it's flipped, leave the unflipped picture as it was" {
  tab = open_page()
  for label in ["Flip", "Turn the key right", "Turn the key left"] { tab.click(label) }
  expect is_at(tab, "Move the key", 835, 470)
  expect saved_design(tab).scene.items[0]
    == Item { kind: :key, spot: Spot { x: 835, y: 470 }, turn: 10 }
  flip(tab)
  expect shows(tab, Design {})
}

test "the head goes across too, and Regrow leaves it flipped" {
  set_time_limit(2m)
  scene = Scene { frame: :plate, name: "", items: [], head: Spot { x: 400, y: 400 } }
  tab = open_design(Design { scene })
  expect is_at(tab, "Move the head", 410, 285)
  flip(tab)
  expect is_at(tab, "Move the head", 590, 285) and color_at(tab, 600, 355) == "#e0532f"
  before = download_svg(tab)
  tab.click("Regrow")
  after = download_svg(tab)
  has_changed = after.text() != before.text()
  expect has_changed and is_chosen(tab, "Flip") and after.name == "octopus-flipped.svg"
}

test "every other change leaves it flipped" {
  set_time_limit(2m)
  tab = open_page()
  tab.click("Flip")
  for label in ["Heart", "Ex Libris", "Foot", "Rose", "Key", "Indigo", "Deep"] { tab.click(label) }
  for (label, text) in [("Name", "Al"), ("Motto", "Ho"), ("Curl", "10")] { tab.type(label, text) }
  tab.press_in("Move the head", "left")
  expect is_chosen(tab, "Flip")
}

test "a flipped quill that's out of reach is still listed, and has its tag on it" {
  items: List<Item> = [Item { kind: :quill, spot: Spot { x: 200, y: 844 } }]
  tab = open_design(Design { scene: Scene { frame: :arch, name: "", items } })
  flip(tab)
  expect tab.texts(css(".held span")) == ["Out of reach: too far from the head"]
  expect is_at(tab, "Move the quill", 800, 844) and tab.texts(css(".tag")) == ["Out of reach"]
  expect middle_on_sheet(tab, tab.bounding_box(css(".tag"))).distance(point(800, 844)) < 3.0
}
