// Checks that a design isn't lost to a link, or to another tab.
import json
import random
import test_tabs { BrowserTab, open_tab }
import ./design { Scene }
import ./page { link_to }

with test_tabs

fn design_for(name: Str) -> Design { Design { scene: Scene { name } } }

// The name that's showing, and each one that Undo leads back to.
fn names_within_undo(tab: BrowserTab) -> List<Text> {
  var names: List<Text> = [tab.value("Name")]
  while tab.is_enabled("Undo") {
    tab.click("Undo")
    names.push(tab.value("Name"))
  }

  names
}

test "a look at a friend's link doesn't cost you your own design" {
  mine = open_tab("/")
  mine.type("Name", "Mine")
  mine.close()
  open_tab(link_to(design_for("Friend"))).close()
  expect names_within_undo(open_tab("/")) == ["Friend", "Mine"]
}

test "a tab that's reloaded keeps its design, though another tab has tried a variation" {
  first = open_tab("/")
  first.type("Name", "Keeper")
  open_tab("/").type("Name", "Trial")
  first.reload()
  expect first.value("Name") == "Keeper"
}

// A design is given up only by changing it. Each has a name of its own, by which it's followed.
test "whatever two tabs do by turns, each keeps its design, and a later visit can get them all back" {
  set_time_limit(4m)
  var rng = random.new(each(0..6)), tabs = [open_tab("/"), open_tab("/")], made = Set<Text>()
  for step in 0..10 {
    at = rng.below(2)
    shown = tabs.map(tab => tab.value("Name"))
    match rng.below(5) {
      0 | 1 => {
        tabs[at].type("Name", "N{step}")
        _ = made.swap_remove(shown[at])
        made.add("N{step}")
      }
      2 => tabs[at].visit(link_to(design_for("L{step}")))
      3 => {
        tabs[at].close()
        tabs[at] = open_tab("/")
      }
      else => {
        tabs[at].reload()
        expect tabs[at].value("Name") == shown[at]
      }
    }

    expect tabs[1 - at].value("Name") == shown[1 - at]
  }

  for tab in tabs { tab.close() }
  found = names_within_undo(open_tab("/"))
  for name in made { expect found.has(name) }
}

test "going back to a design that was set aside doesn't lose the one that's left" {
  tab = open_tab(link_to(design_for("First")))
  tab.visit(link_to(design_for("Second")))
  tab.type("Name", "Second try")
  tab.reload()
  tab.click("Undo")
  expect tab.value("Name") == "First"
  tab.close()
  expect names_within_undo(open_tab("/")) == ["First", "Second try"]
}

test "the last fifty designs that were set aside are kept" {
  set_time_limit(3m)
  tab = open_tab("/")
  for number in 0..=51 { tab.visit(link_to(design_for("{number}"))) }
  tab.reload()
  expect names_within_undo(tab) == List.filled_by(51, back => "{51 - back}")
}

test "fifty mottoes that are tried and undone cost no design, and don't come back" {
  set_time_limit(3m)
  tab = open_tab("/")
  tab.type("Name", "Mine")
  for name in ["Friend", "Other"] { tab.visit(link_to(design_for(name))) }
  tab.click("Undo")
  for number in 0..50 {
    tab.type("Motto", "No {number}")
    tab.click("Undo")
  }

  tab.close()
  later = open_tab("/")
  expect later.value("Motto") == ""
  expect names_within_undo(later) == ["Friend", "Other", "Mine"]
}

// With fifty set aside already, any other that counted would push one out. Each tab may first go
// back past the design that it opened with, and a change may happen to give one of the fifty.
test "whatever is tried and undone, in one tab or two, a later visit has just the same designs" {
  set_time_limit(5m)
  number = each(0..4)
  var rng = random.new(number)
  names = List.filled_by(50, at => "Old {at}")
  first = open_tab(link_to(design_for("Opening")))
  first.store(:local, "shelf", json.encode(Shelf { designs: names.map(name => design_for(name)) }))
  first.close()

  tabs = List.filled_by(1 + number % 2, _ => open_tab("/"))
  for tab in tabs {
    for _ in 0..rng.below(3) { tab.click("Undo") }
  }

  var depths = List.filled(tabs.size, 0)
  for step in 0..20 {
    at = rng.below(tabs.size)
    choice = rng.below(6)
    if choice < 2 and depths[at] > 0 {
      tabs[at].click("Undo")
      depths[at] -= 1
      continue
    }

    if choice == 2 and depths[at] > 0 {
      for label in ["Undo", "Redo"] { tabs[at].click(label) }
      continue
    }

    tabs[at].type("Name", if choice == 3 { names[step] } else { "Trial {step}" })
    tabs[at].press("enter")
    depths[at] += 1
  }

  for at, tab in tabs {
    for _ in 0..depths[at] { tab.click("Undo") }
    tab.close()
  }

  expect names_within_undo(open_tab("/")).sorted() == (names + ["Opening"]).sorted()
}

test "Undo past a link keeps its design, even on a first visit" {
  tab = open_tab(link_to(design_for("Friend")))
  tab.click("Undo")
  tab.close()
  expect names_within_undo(open_tab("/")) == ["Nemo", "Friend"]
}
