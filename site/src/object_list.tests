import test_tabs { BrowserTab, css }
import ./page { copy_link, download_svg, is_at, open_page, saved_design, settle }

with test_tabs

expect status(:no_way_through) == "Out of reach: no free arm can get round it"
expect status(:no_room) == "Out of reach: there's no room for it"

test "the list says which arm has each object, once the arms have grown" {
  tab = open_page()
  expect tab.texts(css(".held strong")) == ["Key", "Anchor"]
  expect tab.texts(css(".held span")) == ["Held by arm 2", "Held by arm 7"]
  tab.click("Key")
  expect tab.texts(css(".held span")) == ["Reaching…"]
  settle()
  expect tab.texts(css(".held strong")) == ["Anchor"]
  expect tab.texts(css(".held span")) == ["Held by arm 7"]
}

test "the tray stops at five, and says what to do when it's empty" {
  tab = open_page()
  for label in ["Quill", "Rose", "Candle"] { tab.click(label) }
  expect tab.is_visible("5 of 5") and tab.is_disabled("Dagger")
  for label in ["Key", "Anchor", "Quill", "Rose", "Candle"] { tab.click(label) }
  expect tab.is_visible("0 of 5") and tab.is_enabled("Dagger")
  expect tab.is_visible("Choose an object, and an arm will reach for it.")
}

test "the buttons turn an object the way that they say" {
  tab = open_page()
  tab.click("Turn the key right")
  expect saved_turns(tab) == [10, 15]
  tab.click("Turn the anchor left")
  expect saved_turns(tab) == [10, 355]
}

fn saved_turns(tab: BrowserTab) -> List<Int> {
  saved_design(tab).scene.items.map(item => Int(item.turn))
}

test "turning the trident moves nothing else, and a reload and a link give the same picture" {
  set_time_limit(3m)
  tab = open_page()
  for label in ["Oval", "Ex Libris", "Foot", "Trident", "Quill", "Candle"] { tab.click(label) }
  tab.click("Turn the trident right")
  link = copy_link(tab)
  before = download_svg(tab).text()
  if each(true, false) {
    tab.reload()
  } else {
    tab.click("Quill")
    tab.visit(link)
  }

  expect is_at(tab, "Move the quill", 682, 201) and is_at(tab, "Move the candle", 257, 324)
  expect is_at(tab, "Move the key", 177, 470) and is_at(tab, "Move the anchor", 813, 450)
  is_same = download_svg(tab).text() == before
  expect is_same
}
