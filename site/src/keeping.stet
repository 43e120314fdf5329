// Keeps designs in the browser, so that none is lost to a link or to another tab.
import json { Json }
import storage
import ./design { Design }

const most_set_aside = 50

// The shelf is longer than that, so that none of the fifty is lost to a design that's only there
// for a while: one that's on the page again, or another tab's change that's about to be undone.
const shelf_size = 250

// The designs that another has taken the place of, with the oldest first.
data Shelf { designs: List<Design> = [] }
Shelf is Json

// Each tab works on its own design, and the one that changed last is what a new tab opens with.
live in_this_tab = storage.slot("tab", Design {}, area: :session, shows_notice: false)
live latest = storage.slot("design", Design {})
live shelf = storage.slot("shelf", Shelf {})

pub live opening_design = @in_this_tab.found else @latest.value

// The last fifty designs that were set aside, apart from the one that's showing.
pub fn others_than(showing: Design) -> List<Design> {
  others = @shelf.value.designs.filter(design => design != showing)
  others[max(0, others.size - most_set_aside)..]
}

pub fn is_set_aside(design: Design) -> Bool { @shelf.value.designs.has(design) }

pub fn keep_in_tab(design: Design) { @in_this_tab.set(design) }

// Saves a change. If what it replaces isn't what was changed, that's another tab's work.
pub fn save(before: Design, after: Design) {
  @latest.read_again()
  if @latest.value != before { set_aside(@latest.value) }
  @latest.set(after)
  keep_in_tab(after)
}

pub fn set_aside(design: Design) {
  if design == Design {} { return }
  @shelf.change(shelf => {
    shelf.designs.retain(other => other != design)
    shelf.designs.push(copy design)
    if shelf.designs.size > shelf_size { _ = shelf.designs.remove(0) }
  })
}

pub fn take_back(design: Design) {
  @shelf.change(shelf => shelf.designs.retain(other => other != design))
}
