// Helpers for the tests that open the page.
import test_tabs { BrowserTab, css, open_blank_tab, wait }

// Opens the page with motion turned off, so that the arms are at their full length at once.
pub fn open_page(address: Str = "/") -> BrowserTab {
  tab = open_blank_tab()
  tab.set_reduced_motion(true)
  tab.visit(address)
  settle()
  tab
}

// Waits for the arms to be worked out and drawn.
pub fn settle() { wait(300ms) }

// The color at a place on the sheet, which is 1000 units square, as in "#e0532f".
pub fn color_at(tab: BrowserTab, x: F64, y: F64) -> Text {
  scale = tab.bounding_box(css("canvas")).width / 1000.0
  color = tab.color_at(css("canvas"), x * scale, y * scale)
  "#{color.r.hex(2)}{color.g.hex(2)}{color.b.hex(2)}"
}
