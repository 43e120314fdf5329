import test_tabs { css }
import ./design { Spot }
import ./geometry { point }
import ./page {
  color_at, drag, is_at, link_with, middle_on_sheet, open_page, point_at, saved_design, settle,
}

with test_tabs

test "an object moves by as much as it's dragged, wherever it's picked up" {
  tab = open_page()
  drag(tab, (175.0, 490.0), (280.0, 280.0))
  expect is_at(tab, "Move the key", 270, 260)
  expect tab.texts(css(".held span")).all(text => text.starts_with("Held by arm"))
}

test "an object that's too far away is marked, until the head is brought nearer" {
  tab = open_page()
  tab.click("Arch")
  tab.type("Name", "")
  drag(tab, (165.0, 470.0), (190.0, 850.0))
  expect tab.texts(css(".held span"))[0] == "Out of reach: too far from the head"
  expect tab.texts(css(".tag")) == ["Out of reach"]

  drag(tab, (510.0, 250.0), (460.0, 400.0))
  expect color_at(tab, 450, 470) == "#e0532f"
  expect tab.texts(css(".held span"))[0].starts_with("Held by arm")
  expect tab.count(css(".tag")) == 0
}

test "an object that's dropped on another gives way to it" {
  tab = open_page()
  drag(tab, (165.0, 470.0), (825.0, 450.0))
  expect is_at(tab, "Move the anchor", 825, 450)
  expect not is_at(tab, "Move the key", 825, 450) and not is_at(tab, "Move the key", 165, 470)
}

test "a click moves nothing, and Escape calls a drag off" {
  tab = open_page()
  tab.click("Move the key")
  expect tab.texts(css(".held span"))[0] == "Held by arm 2"
  point_at(tab, 165, 470)
  tab.pointer_down()
  point_at(tab, 270, 260)
  expect color_at(tab, 500, 320) != "#e0532f"
  tab.press("escape")
  tab.pointer_up()
  settle()
  expect is_at(tab, "Move the key", 165, 470) and color_at(tab, 500, 320) == "#e0532f"
}

test "a drag of four units is only a click" {
  tab = open_page()
  drag(tab, (165.0, 470.0), (165.0, 466.0))
  expect is_at(tab, "Move the key", 165, 470) and tab.is_disabled("Undo")
}

test "a touch that's interrupted moves nothing, and doesn't block the next drag" {
  tab = open_page()
  tab.finger_down("Move the key", 60, 60)
  tab.finger_move("Move the key", 30, 160)
  tab.cancel_touch()
  expect is_at(tab, "Move the key", 165, 470)
  drag(tab, (165.0, 470.0), (270.0, 260.0))
  expect is_at(tab, "Move the key", 270, 260)
}

test "the arrow keys move an object, and it hops over the head" {
  tab = open_page()
  tab.press_in("Move the key", "up")
  expect is_at(tab, "Move the key", 165, 450)
  tab.click("Anchor")
  for _ in 0..8 { tab.press_in("Move the key", "right") }
  expect tab.bounding_box("Move the key").x > tab.bounding_box("Move the head").x
}

test "the arrow keys move the head in the heart, where no clear water is in line with it" {
  tab = open_page()
  tab.click("Heart")
  home = tab.bounding_box("Move the head")
  tab.press_in("Move the head", "left")
  expect tab.bounding_box("Move the head").x < home.x - 5.0
  tab.press_in("Move the head", "right")
  expect tab.bounding_box("Move the head") == home
}

test "a bottle with little room that's dragged down by ten ends within ten of there" {
  set_time_limit(2m)
  tab = open_page()
  for label in ["Arch", "Quill", "Bottle", "Rose"] { tab.click(label) }
  expect is_at(tab, "Move the bottle", 666, 165)
  drag(tab, (666.0, 165.0), (666.0, 175.0))
  expect middle_on_sheet(tab, tab.bounding_box("Move the bottle")).distance(point(666, 175)) < 10.5
}

test "a cramped key that's dragged into clear water is no longer saved as cramped" {
  tab = open_page(
    address: link_with(
      `{"scene":{"frame":"plate","name":"","items":[{"kind":"key","spot":{"x":160,"y":500}}],"cramped":["key"]}}`
    )
  )
  expect is_at(tab, "Move the key", 160, 500) and tab.texts(css(".held span")) == ["Held by arm 2"]
  drag(tab, (160.0, 500.0), (160.0, 560.0))
  scene = saved_design(tab).scene
  expect is_at(tab, "Move the key", 172, 560)
  expect scene.items[0].spot == Spot { x: 172, y: 560 } and scene.cramped.is_empty()
}
