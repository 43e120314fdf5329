// Helpers for the tests that open the page.
import json
import test_tabs { BoundingBox, BrowserTab, TestFile, becomes_true, css, open_blank_tab, wait }
import ./design { Design }
import ./draw_frame { draw_frame }
import ./geometry { Area, Point, point }
import ./inks { Tone }
import ./lettering { Letter }
import ./marks { Mark }
import ./picture { Picture, difference, flat_tone_at, marks_near }
import ./png { Png }
import ./svg { svg_file }

// Opens the page with motion turned off, so that the arms are at their full length at once.
pub fn open_page(address: Str = "/") -> BrowserTab {
  tab = open_blank_tab()
  tab.set_reduced_motion(true)
  tab.visit(address)
  settle()
  tab
}

pub fn open_design(design: Design) -> BrowserTab { open_page(address: link_to(design)) }

pub fn link_to(design: Design) -> Text { link_with(json.encode(design)) }

// A link with any text in place of the design, such as an old one's or a broken one's.
pub fn link_with(text: Str) -> Text { "/?design={text.percent_encode()}" }

// Presses Copy link, and returns what was copied as an address that a tab can visit.
pub fn copy_link(tab: BrowserTab) -> Text {
  tab.click("Copy link")
  copied = tab.copied() else panic("nothing was copied")
  copied[copied.find_bytes("/?") else panic("the link has no design")..]
}

// Waits for the arms to be worked out and drawn.
pub fn settle() { wait(300ms) }

// Whether a button that stays down, such as Flip or a frame's, is down.
pub fn is_chosen(tab: BrowserTab, label: Str) -> Bool {
  tab.attribute(label, "aria-pressed") == "true"
}

// The design that a new tab would open with.
pub fn saved_design(tab: BrowserTab) -> Design {
  json.decode<Design>(tab.stored(:local, "design") else "")
}

// The color at a place on the sheet, which is 1000 units square, as in "#e0532f".
pub fn color_at(tab: BrowserTab, x: F64, y: F64) -> Text {
  scale = tab.bounding_box(css("canvas")).width / 1000.0
  color = tab.color_at(css("canvas"), x * scale, y * scale)
  "#{color.r.hex(2)}{color.g.hex(2)}{color.b.hex(2)}"
}

// Puts the pointer on a place on the sheet.
pub fn point_at(tab: BrowserTab, x: F64, y: F64) {
  scale = tab.bounding_box(css("canvas")).width / 1000.0
  tab.point_at(css(".handles"), x * scale, y * scale)
}

// Whether the middle of a handle is at a place on the sheet, to within a pixel or two.
pub fn is_at(tab: BrowserTab, label: Str, x: F64, y: F64) -> Bool {
  middle = middle_on_sheet(tab, tab.bounding_box(label))
  middle.x.is_near(x, 3.0) and middle.y.is_near(y, 3.0)
}

pub fn middle_on_sheet(tab: BrowserTab, box: BoundingBox) -> Point {
  sheet = tab.bounding_box(css("canvas"))
  point(box.x + box.width / 2.0 - sheet.x, box.y + box.height / 2.0 - sheet.y)
    * (1000.0 / sheet.width)
}

pub fn drag(tab: BrowserTab, from: (F64, F64), to: (F64, F64)) {
  point_at(tab, from.0, from.1)
  tab.pointer_down()
  point_at(tab, to.0, to.1)
  tab.pointer_up()
  settle()
}

// A spot in the thick of a letter's last stroke, at a share of the way along it.
pub fn along_last_stroke(letter: Letter, share: F64) -> Point {
  edge = letter.shapes[letter.shapes.size - 1]
  at = (share * F64(edge.size / 2)).to_int_clamped(0, edge.size / 2 - 1)
  (edge[at] + edge[edge.size - 1 - at]) / 2.0
}

pub fn download_svg(tab: BrowserTab) -> TestFile {
  earlier = tab.downloads().size
  tab.click("Download SVG")
  expect becomes_true(2s, () => tab.downloads().size == earlier + 1)
  tab.downloads()[earlier]
}

pub fn download_png(tab: BrowserTab) -> TestFile {
  earlier = tab.downloads().size
  tab.click("Download PNG")

  // The browser encodes it in real time, which the test's clock skips over, so keep asking.
  for _ in 0..10_000 {
    if tab.downloads().size > earlier { break }
    wait(10ms)
  }

  expect tab.downloads().size == earlier + 1
  tab.downloads()[earlier]
}

// All that a download of the design should have, worked out without the page.
fn marks_of(design: Design) -> List<Mark> {
  draw_frame(design.scene.frame.outline(), design.water)
    + Picture.of(design.scene).marks(design.ink, design.water)
}

// An SVG is too long to print when a test fails, so this only says whether it's the right one.
pub fn is_svg_of(file: TestFile, design: Design) -> Bool {
  file.text() == svg_file(marks_of(design), design.ink)
}

// Whether the picture on the page is that of the design, to judge by its SVG.
pub fn shows(tab: BrowserTab, design: Design) -> Bool { is_svg_of(download_svg(tab), design) }

// Expects a grid of a PNG's pixels to have the colors that the plain painter gives the design.
// Returns the tone of each pixel that it compared, which leaves out those on an edge.
pub fn compare_png(file: TestFile, design: Design, row_spacing: Int) -> List<Tone> {
  (image, marks) = (Png.read(file.body), marks_of(design))
  var seen = List<Tone>(), wrong = List<Text>()
  for y in 20..3000 by row_spacing {
    strip = marks_near(marks, Area.around(point(500, F64(y) / 3.0), 500, 1))
    for x in 20..3000 by 47 {
      spot = point(F64(x) + 0.5, F64(y) + 0.5) / 3.0
      tone = flat_tone_at(marks_near(strip, Area.around(spot, 1, 1)), spot, 0.4) else continue
      seen.push(tone)

      // Where the pieces of a path meet, the browser's rounding can put each channel off by one.
      color = image.color_at(x, y)
      if difference(color, design.ink.color(tone)) > 3 {
        wrong.push("{color} for {tone.name} at {x}, {y}")
      }
    }
  }

  expect wrong.join("; ") == ""
  seen
}
