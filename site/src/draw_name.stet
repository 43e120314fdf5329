// Draws the name, with a rim of paper that keeps it clear of whatever is behind it.
import ./lettering { Letter }
import ./marks { Mark, filled, stroked }

pub fn draw_name(letters: [Letter]) -> List<Mark> {
  shapes = letters.flat_map(letter => letter.shapes.map(shape => shape + [shape[0]]))
  [stroked(:line, 16, shapes), stroked(:paper, 9, shapes), filled(:letter, shapes)]
}
