fn spelled(name: Str) -> Text { spell(name).signs.map(sign => "{sign.character}").join("") }

expect spelled("  Ada   Mae ") == "ADA MAE"
expect spelled("Groß") == "GROSS"
expect set_name(" ", :round).is_empty()

test "an accent stays on its letter, however it was typed" {
  expect spell(each("é", "e\u{301}", "É")).signs == [Sign { character: 'E', accents: ['\u{301}'] }]
}

test "what can't be drawn is reported once" {
  spelling = spell("Li 李李?")
  expect spelling.left_out == "李?" and not spelling.is_cut_short
}

test "a name is cut after twelve letters" {
  expect not spell("abcdefghijkl").is_cut_short
  expect spell("abcdefghijklm").is_cut_short and spelled("abcdefghijklm") == "ABCDEFGHIJKL"
}

test "a name fits its frame, in order and centered" {
  frame = Frame.all[each(0..6)]
  letters = set_name(each("I", "Nemo", "WWWWWWWWWWWW", "ÅQ & Ç 1987"), frame)
  outline = frame.outline()
  for letter in letters {
    expect letter.shapes.all(shape => shape.all(spot => depth_in(outline, spot) > 10.0))
  }

  for at in 1..letters.size {
    expect letters[at - 1].bounds.right < letters[at].bounds.left
  }

  expect (letters[0].bounds.left + letters[letters.size - 1].bounds.right).is_near(1000.0, 0.01)
}

test "the protected middle is a band across the whole letter" {
  letter = set_name("H", :plate)[0]
  expect letter.bounds.top == 640.0 and letter.bounds.bottom == 790.0
  expect middle_of(letter.bounds) == Area { ..letter.bounds, top: 682, bottom: 748 }
}

test "any text can be set" (name: Text, frame: Frame) {
  expect set_name(name, frame).size <= most_letters
}
