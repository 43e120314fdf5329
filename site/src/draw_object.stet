// Draws an object, with a heavy line round each of its parts.
import ./inks { Tone }
import ./marks { Mark, filled, stroked }
import ./objects { Prop, rod_width }
import ./paths { Line }

const edge_width = 3.5

pub fn draw_object(prop: Prop) -> List<Mark> {
  figure = prop.kind.figure()
  rods = placed(prop, figure.rods)
  var marks: List<Mark> = [
    stroked(:line, rod_width + 2.0 * edge_width, rods),
    stroked(:brass, rod_width, rods),
  ]
  marks.append(edged(:paper, placed(prop, figure.pale)))
  marks.append(edged(:brass, placed(prop, figure.brass)))
  marks.append(edged(:letter, placed(prop, figure.colored)))
  marks + [stroked(:line, 2.4, placed(prop, figure.engraving))]
}

// The paper under an object, which keeps the waves from running into it.
pub fn object_rim(prop: Prop) -> List<Mark> {
  figure = prop.kind.figure()
  [
    stroked(:paper, rod_width + 16.0, placed(prop, figure.rods)),
    stroked(:paper, 13, placed(prop, figure.pale + figure.brass + figure.colored)),
  ]
}

fn placed(prop: Prop, lines: [Line]) -> List<Line> {
  lines.map(line => line.map(spot => prop.on_sheet(spot)))
}

fn edged(tone: Tone, shapes: List<Line>) -> List<Mark> {
  [filled(tone, shapes), stroked(:line, edge_width, shapes)]
}
