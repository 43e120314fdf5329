// Saves the finished design as a file.
import browser
import widgets/toasts
import ./canvas
import ./draw_frame { draw_frame }
import ./inks { Ink }
import ./marks { Mark }
import ./spelling { spell }
import ./studio
import ./svg { svg_file }

// That's ten inches at 300 dots to the inch.
const png_size = 3000

pub type Format = png | svg

// Waits for the arms to catch up with the latest change, and saves them fully grown.
pub action save(format: Format) {
  skip if running

  await until studio.is_current
  picture = studio.picture else return
  (ink, water) = (studio.design.ink, studio.design.water)
  marks = draw_frame(picture.octopus.layout.outline, water) + picture.marks(ink, water)
  suffix = if picture.scene.is_flipped { "-flipped" } else { "" }
  name = "{file_stem(picture.scene.name)}{suffix}.{format.name}"
  match format {
    :svg => Files.download(File([svg_file(marks, ink)], name, type: "image/svg+xml"))
    :png => if await png_of(marks, ink) is some(image) {
      Files.download(File([image], name, type: "image/png"))
    } else {
      toasts.show("This browser couldn't make the PNG. Try the SVG.", kind: :error)
    }
  }
}

fn png_of(marks: List<Mark>, ink: Ink) -> Blob? {
  sheet = document.create_element("canvas")
  sheet.width = png_size
  sheet.height = png_size
  pen = try sheet.get_context("2d")
  canvas.start_sheet(pen, ink)
  canvas.paint(pen, marks, ink)
  await sheet.blob("image/png")
}

fn file_stem(name: Str) -> Text {
  letters = spell(name).signs.map(sign => in_file_name(sign.character)).join("")
  if letters.is_empty() { return "octopus" }
  "octopus-{letters.lower_ascii()}"
}

fn in_file_name(character: Char) -> Text {
  match character {
    'A'..='Z' | '0'..='9' => "{character}"
    'Đ' | 'Ð' => "D"
    'Ł' => "L"
    'Ø' => "O"
    'Æ' => "AE"
    else => ""
  }
}
