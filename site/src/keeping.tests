// Checks that a design isn't lost to a link, or to another tab.
import json
import test_tabs { BrowserTab, open_tab }
import ./design { Design, Scene }

with test_tabs

fn link_to(name: Str) -> Text {
  "/?design={json.encode(Design { scene: Scene { name } }).percent_encode()}"
}

// The name that's showing, and each one that Undo leads back to.
fn names_within_undo(tab: BrowserTab) -> List<Text> {
  var names: List<Text> = [tab.value("Name")]
  while tab.is_enabled("Undo") {
    tab.click("Undo")
    names.push(tab.value("Name"))
  }

  names
}

test "a look at a friend's link doesn't cost you your own design" {
  mine = open_tab("/")
  mine.type("Name", "Mine")
  mine.close()
  open_tab(link_to("Friend")).close()
  expect names_within_undo(open_tab("/")) == ["Friend", "Mine"]
}

test "a tab that's reloaded keeps its design, though another tab has tried a variation" {
  first = open_tab("/")
  first.type("Name", "Keeper")
  open_tab("/").type("Name", "Trial")
  first.reload()
  expect first.value("Name") == "Keeper"
}
