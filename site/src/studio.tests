// Checks that the page shows each verdict, on the right object.
import test_tabs { css }
import ./design { Item, Spot }
import ./geometry { point }
import ./page { middle_on_sheet, open_design, settle }
import ./samples { overfull }

with test_tabs

// No arm reaches the anchor. Only the first reaches the quill or the rose, so however well the
// search does, one of those two is within reach and isn't held.
const cornered = Scene {
  frame: :plate,
  name: "",
  head: Spot { x: 669, y: 688 },
  items: [
    Item { kind: :anchor, spot: Spot { x: 812, y: 202 }, turn: 184 },
    Item { kind: :quill, spot: Spot { x: 582, y: 258 }, turn: 339 },
    Item { kind: :rose, spot: Spot { x: 355, y: 322 }, turn: 240 },
    Item { kind: :key, spot: Spot { x: 392, y: 586 }, turn: 225 },
  ],
}

test "an object that isn't held is tagged where it lies, whichever the reason" {
  tab = open_design(Design { scene: cornered })
  expect tab.texts(css(".held strong")) == ["Anchor", "Quill", "Rose", "Key"]
  expect tab.texts(css(".held span")) == [
    "Out of reach: too far from the head",
    "Out of reach: no free arm can get round it",
    "Held by arm 1",
    "Held by arm 2",
  ]
  expect tab.texts(css(".out-of-reach strong")) == ["Anchor", "Quill"]

  expect tab.texts(css(".tag")) == ["Out of reach", "Out of reach"]
  tags = tab.bounding_boxes(css(".tag")).map(box => middle_on_sheet(tab, box))
  expect tags[0].distance(point(812, 202)) < 3.0 and tags[1].distance(point(582, 258)) < 3.0
}

test "a verdict goes when the scene changes, and an arm that's freed takes the other object" {
  tab = open_design(Design { scene: cornered })
  tab.click("Rose")
  expect tab.texts(css(".held span")) == ["Reaching…", "Reaching…", "Reaching…"]
  expect tab.count(css(".tag")) == 0
  settle()
  expect tab.texts(css(".held span"))[1] == "Held by arm 1"
  expect tab.texts(css(".out-of-reach strong")) == ["Anchor"] and tab.count(css(".tag")) == 1
}

test "an object with no clear water is left off the picture and listed, until there's room again" {
  set_time_limit(3m)
  tab = open_design(Design { scene: overfull })
  expect tab.texts(css(".held span"))[4] == "Out of reach: there's no room for it"
  expect tab.texts(css(".out-of-reach strong")).has("Anchor")
  expect tab.count("Move the anchor") == 0 and tab.count("Move the key") == 1
  tab.type("Motto", "")
  settle()
  expect tab.count("Move the anchor") == 1
  expect tab.texts(css(".held span"))[4] != "Out of reach: there's no room for it"
}
