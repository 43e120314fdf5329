import ./line_breaks { most_letters }

expect set_name(" ", :round).is_empty()

test "a name fits its frame, in order and centered" {
  frame = Frame.all[each(0..6)]
  letters = set_name(each("I", "Nemo", "WWWWWWWWWWWW", "ÅQ & Ç 1987"), frame)
  outline = frame.outline()
  for letter in letters {
    expect letter.shapes.all(shape => shape.all(spot => depth_in(outline, spot) > 10.0))
  }

  for at in 1..letters.size {
    expect letters[at - 1].bounds.right < letters[at].bounds.left
  }

  expect (letters[0].bounds.left + letters[letters.size - 1].bounds.right).is_near(1000.0, 0.01)
}

test "any text can be set" (name: Text, frame: Frame) {
  expect set_name(name, frame).size <= 2 * most_letters
}

// The letters of each line, as they stand on the sheet.
pub fn by_line(name: Str, letters: [Letter]) -> List<List<Letter>> {
  count = spell(name).lines()[0].count(sign => sign.character != ' ')
  if count == letters.size { [letters] } else { [letters[..count], letters[count..]] }
}

test "both lines are centered, follow the frame's curve, and have letters of one height" {
  (name, frame) = (each("Margaret Thompson", "Al Featherstone", "Anne-Marie Li"), each(Frame.all))
  lines = by_line(name, set_name(name, frame))
  expect lines.size == 2 and lines[0].all(it => it.bounds.bottom < lines[1][0].bounds.bottom)
  height = lines[0][0].bounds.bottom - lines[0][0].bounds.top
  for line in lines {
    expect (line[0].bounds.left + line[line.size - 1].bounds.right).is_near(1000.0, 0.01)
    expect line.all(letter => (letter.bounds.bottom - letter.bounds.top).is_near(height, 0.01))
    levels = line.map(letter => {
      center = letter.bounds.center()
      center.y + frame.sag * ((center.x - 500.0) / 330.0).powi(2)
    })

    expect levels.all(level => level.is_near(levels[0], 0.01))
  }
}
