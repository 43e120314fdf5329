// Writes marks as SVG.
import ./inks { Ink }
import ./marks { Mark }
import ./paths { Line }

// A whole file. Nothing that a person typed goes into it as text, so there's nothing to escape.
pub fn svg_file(marks: [Mark], ink: Ink) -> Text {
  var file = `<svg xmlns="http://www.w3.org/2000/svg" viewBox="0 0 1000 1000"`
  file.add(` stroke-linecap="round" stroke-linejoin="round">`)
  file.add("\n<rect width=\"1000\" height=\"1000\" fill=\"{ink.paper}\"/>\n")
  for mark in marks {
    if mark.lines.is_empty() { continue }
    color = ink.color(mark.tone)
    paint = match mark.pen {
      some(width) => "fill=\"none\" stroke=\"{color}\" stroke-width=\"{width}\""
      none => "fill=\"{color}\""
    }

    file.add("<path {paint} d=\"{path_data(mark.lines)}\"/>\n")
  }

  file + "</svg>\n"
}

pub fn path_data(lines: [Line]) -> Text {
  var data = ""
  for line in lines {
    for at, spot in line {
      data.add("{if at == 0 { "M" } else { " " }}{spot.x.to_fixed(1)} {spot.y.to_fixed(1)}")
    }
  }

  data
}
