// Helpers for the tests that open the page.
import json
import test_tabs { BoundingBox, BrowserTab, css, open_blank_tab, wait }
import ./design { Design }
import ./geometry { Point, point }
import ./lettering { Letter }

// Opens the page with motion turned off, so that the arms are at their full length at once.
pub fn open_page(address: Str = "/") -> BrowserTab {
  tab = open_blank_tab()
  tab.set_reduced_motion(true)
  tab.visit(address)
  settle()
  tab
}

pub fn open_design(design: Design) -> BrowserTab {
  open_page(address: "/?design={json.encode(design).percent_encode()}")
}

// Waits for the arms to be worked out and drawn.
pub fn settle() { wait(300ms) }

// The color at a place on the sheet, which is 1000 units square, as in "#e0532f".
pub fn color_at(tab: BrowserTab, x: F64, y: F64) -> Text {
  scale = tab.bounding_box(css("canvas")).width / 1000.0
  color = tab.color_at(css("canvas"), x * scale, y * scale)
  "#{color.r.hex(2)}{color.g.hex(2)}{color.b.hex(2)}"
}

// Puts the pointer on a place on the sheet.
pub fn point_at(tab: BrowserTab, x: F64, y: F64) {
  scale = tab.bounding_box(css("canvas")).width / 1000.0
  tab.point_at(css(".handles"), x * scale, y * scale)
}

// Whether the middle of a handle is at a place on the sheet, to within a pixel or two.
pub fn is_at(tab: BrowserTab, label: Str, x: F64, y: F64) -> Bool {
  middle = middle_on_sheet(tab, tab.bounding_box(label))
  middle.x.is_near(x, 3.0) and middle.y.is_near(y, 3.0)
}

pub fn middle_on_sheet(tab: BrowserTab, box: BoundingBox) -> Point {
  sheet = tab.bounding_box(css("canvas"))
  point(box.x + box.width / 2.0 - sheet.x, box.y + box.height / 2.0 - sheet.y)
    * (1000.0 / sheet.width)
}

pub fn drag(tab: BrowserTab, from: (F64, F64), to: (F64, F64)) {
  point_at(tab, from.0, from.1)
  tab.pointer_down()
  point_at(tab, to.0, to.1)
  tab.pointer_up()
  settle()
}

// A spot in the thick of a letter's last stroke, at a share of the way along it.
pub fn along_last_stroke(letter: Letter, share: F64) -> Point {
  edge = letter.shapes[letter.shapes.size - 1]
  at = (share * F64(edge.size / 2)).to_int_clamped(0, edge.size / 2 - 1)
  (edge[at] + edge[edge.size - 1 - at]) / 2.0
}
