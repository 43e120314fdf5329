// Writes marks as SVG.
import ./paths { Line }

pub fn path_data(lines: [Line]) -> Text {
  var data = ""
  for line in lines {
    for at, spot in line {
      data.add("{if at == 0 { "M" } else { " " }}{spot.x.to_fixed(1)} {spot.y.to_fixed(1)}")
    }
  }

  data
}
