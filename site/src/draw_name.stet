// Draws the name, with a rim that keeps it clear of whatever is behind it.
import ./inks { Ink, Water }
import ./lettering { Letter, widest_rim }
import ./marks { Mark, filled, stroked }

pub fn draw_name(letters: [Letter], ink: Ink, water: Water) -> List<Mark> {
  shapes = letters.flat_map(letter => letter.shapes.map(shape => shape + [shape[0]]))

  // Letters of the water's own color would be lost in it, so they're left as bare paper. The arms
  // are pale too, and a broader rim parts the two.
  if ink.letter == ink.color(water.tone()) {
    return [stroked(:line, 2.0 * widest_rim, shapes), filled(:paper, shapes)]
  }

  [stroked(:line, 16, shapes), stroked(:paper, 9, shapes), filled(:letter, shapes)]
}
