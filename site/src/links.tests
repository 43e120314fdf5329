import json
import test_tabs
import ./design { Scene }
import ./page { copy_link, is_chosen, link_with, open_design, open_page, shows }
import ./samples { with_every_verdict }

with test_tabs

test "a link opens the same design, and Undo brings back the one that it replaced" {
  tab = open_page()
  tab.type("Name", "Zoë & Al #1")
  tab.click("Shield")
  link = copy_link(tab)
  expect tab.is_visible("Copied a link to this design.")
  tab.type("Name", "Mine")

  tab.visit(link)
  expect tab.value("Name") == "Zoë & Al #1" and is_chosen(tab, "Shield")
  expect tab.address() == "/"
  tab.click("Undo")
  expect tab.value("Name") == "Mine"
}

test "a link carries every choice in the design" {
  design = Design { scene: with_every_verdict, ink: :indigo, water: :deep }
  tab = open_design(design)
  expect copy_link(tab) == "/?design={json.encode(design).percent_encode()}"
  expect json.decode<Design>(json.encode(design)) == design
}

test "a link from before there were mottoes opens with none" {
  tab = open_page()
  tab.click("Ex Libris")
  tab.click("Foot")
  tab.visit(link_with(`{"scene":{"frame":"heart","name":"Mom"},"ink":"black"}`))
  expect tab.value("Name") == "Mom" and tab.value("Motto") == "" and is_chosen(tab, "Top")
}

test "a link from before there was a Flip opens unflipped, even over a flipped design" {
  tab = open_page()
  tab.click("Flip")
  tab.visit(link_with(`{"scene":{"name":"Nina","motto":"Hold fast"}}`))
  expect not is_chosen(tab, "Flip")
    and shows(tab, Design { scene: Scene { name: "Nina", motto: "Hold fast" } })
}

test "a broken link is reported, and changes nothing" {
  twins =
    `{"scene":{"items":[{"kind":"key","spot":{"x":1,"y":1}},{"kind":"key","spot":{"x":9,"y":9}}]}}`
  tab = open_page(address: link_with(each("nonsense", `{"scene":{"curl":900}}`, twins)))
  expect tab.is_visible("That link doesn't hold a design that this page can read.")
  expect tab.value("Curl") == "60" and tab.is_disabled("Undo")
}

test "a link with six objects is reported, and the design on the page stays" {
  items = ["key", "anchor", "quill", "bottle", "rose", "dagger"].map(
    kind => `{"kind":"` + kind + `","spot":{"x":200,"y":400}}`
  )
  tab = open_page()
  tab.type("Name", "Mine")
  tab.visit(link_with(`{"scene":{"items":[` + items.join(",") + "]}}"))
  expect tab.is_visible("That link doesn't hold a design that this page can read.")
  expect tab.value("Name") == "Mine"
}
