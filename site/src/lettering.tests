import unicode
import ./frames { Frame }
import ./name { set_name }
import ./samples { accents, characters }
import ./spelling { accents_at, is_drawn_whole, spell, spelled }

test "the protected middle is a band across the whole letter" {
  letter = set_name("H", :plate)[0]
  expect letter.bounds.top == 640.0 and letter.bounds.bottom == 790.0
  expect letter.middle == Area { ..letter.bounds, top: 682, bottom: 748 }
}

// Where a place on a stroke's drawing has ended up on the sheet. That's worked out from three
// points of the ink, so it owes nothing to the letter's bounds.
pub fn carried(place: Point, drawn: Line, inked: Line) -> Point {
  (b, c) = (drawn.size / 8, drawn.size * 6 / 8)
  (to_b, to_c, step) = (drawn[b] - drawn[0], drawn[c] - drawn[0], place - drawn[0])
  inked[0]
    + (inked[b] - inked[0]) * (step.dot(to_c.right()) / to_b.dot(to_c.right()))
    + (inked[c] - inked[0]) * (step.dot(to_b.right()) / to_c.dot(to_b.right()))
}

test "however a character tilts, its middle is centered on it, as wide as it, and 44% as tall" {
  set_time_limit(2m)
  (frame, count) = (each(Frame.all), each(3, 4, 6, 12))
  for character in characters {
    strokes = strokes_of(character)
    ink = Area.enclosing(strokes.flat_map(stroke => stroke.shape))
    for letter in set_name("{character}".repeat(count), frame) {
      band = Area { ..ink, top: 28, bottom: 72 }.corners()
        .map(corner => carried(corner, strokes[0].shape, letter.shapes[0]))
      middle = letter.middle
      expect middle.center().distance((band[0] + band[2]) / 2.0) < 0.001
      expect (middle.right - middle.left).is_near(band[0].distance(band[1]), 0.001)
      expect (middle.bottom - middle.top).is_near(band[1].distance(band[2]), 0.001)

      // The box is level, so a band that tilts with the letter sticks out of it at the corners.
      // The worst is 13.9 units, for WWW in the round frame.
      expect band.all(corner => middle.distance(corner) < 14.0)
    }
  }
}

test "an accent doesn't move a letter's middle" {
  frame = each(Frame.all)
  expect set_name("ÅÇEŐ", frame).map(letter => letter.middle)
    == set_name("ACEO", frame).map(letter => letter.middle)
}

test "Nguyễn has its tilde above its circumflex" {
  shapes = set_name("Nguyễn", :plate)[4].shapes[strokes_of('E').size..]
  expect Area.enclosing(shapes[2]).bottom < Area.enclosing(shapes[0] + shapes[1]).top
}

// Each letter that the page can draw with more than one accent.
pub fn twice_accented() -> List<Text> {
  List
    .filled_by(0x2100, code => "{Char(code)}")
    .filter(typed => spell(typed).signs.any(sign => sign.accents.size > 1))
}

test "no accent touches another on the same letter" {
  expect twice_accented().size > 50
  for typed in twice_accented() {
    sign = spell(typed).signs[0]
    shapes = set_name(typed, :plate)[0].shapes[strokes_of(sign.character).size..]
    count = accent_strokes(sign.accents[0]).size
    inks =
      [shapes[..count], shapes[count..]].map(part => Area.enclosing(part.flat_map(it => copy it)))
    expect not inks[0].overlaps(inks[1])
  }
}

const letters_of_alphabet = characters.filter(unicode.is_letter)

// The box round each of a letter's accents.
fn accent_boxes(sign: Sign, letter: Letter) -> List<Area> {
  var from = strokes_of(sign.character).size, boxes = List<Area>()
  for accent in sign.accents {
    to = from + accent_strokes(accent).size
    boxes.push(Area.enclosing(letter.shapes[from..to].flat_map(shape => copy shape)))
    from = to
  }

  boxes
}

fn gap_between(a: Area, b: Area) -> F64 {
  max(max(a.left - b.right, b.left - a.right), max(a.top - b.bottom, b.top - a.bottom))
}

fn goes_below(accent: Char) -> Bool { accent is '\u{323}' | '\u{326}' | '\u{327}' | '\u{328}' }

test "any two marks on any letter keep apart, and each stays on its own side of the letter" {
  set_time_limit(2m)
  character = each(letters_of_alphabet)
  for name in accents.flat_map(first => accents.map(second => "{character}{first}{second}")) {
    (sign, letter) = (spell(name).signs[0], set_name(name, :plate)[0])
    boxes = accent_boxes(sign, letter)
    expect gap_between(boxes[0], boxes[1]) > 2.0
    for at, accent in sign.accents {
      expect if goes_below(accent) {
        boxes[at].center().y > letter.bounds.bottom
      } else {
        boxes[at].top < letter.bounds.top
      }
    }
  }
}

test "Việt has a circumflex above its E, and a dot below" {
  expect spelled("Việt") == "VIET" and is_drawn_whole("Việt")
  expect accents_at("Việt", 2) == ['\u{323}', '\u{302}']
  letter = set_name("Việt", :plate)[2]
  boxes = accent_boxes(spell("Việt").signs[2], letter)
  expect boxes[0].top > letter.bounds.bottom and boxes[1].bottom < letter.bounds.top
}

// Whether two lots of ink come within a unit of each other.
pub fn runs_into(shapes: [Line], others: [Line]) -> Bool {
  shapes.any(shape => others.any(other => {
    gap_between(Area.enclosing(shape), Area.enclosing(other)) < 1.0
      and (has_edge_on(shape, other) or has_edge_on(other, shape))
  }))
}

fn has_edge_on(shape: Line, other: Line) -> Bool {
  shape.any(spot => depth_in(other + [other[0]], spot) > -1.0)
}

test "a dot below and a hook above stand clear of any letter" {
  (character, accent) = (each(letters_of_alphabet), each('\u{323}', '\u{309}'))
  shapes = set_name("{character}{accent}", :plate)[0].shapes
  count = strokes_of(character).size
  expect shapes.size == count + 1 and not runs_into(shapes[count..], shapes[..count])
}

// How far one mark's spine gets from another's.
fn strays(accent: Char, from: Char) -> F64 {
  others = accent_strokes(from).flat_map(stroke => copy stroke.spine)
  accent_strokes(accent)
      .flat_map(
        stroke => stroke.spine.map(spot => others.map(it => it.distance(spot)).min() else 0.0)
      )
      .max()
    else 0.0
}

// The pen is 10 units wide.
test "a Vietnamese mark differs from every other by more than half the width of the pen" {
  accent = each('\u{323}', '\u{309}', '\u{31B}')
  for other in accents.filter(other => other != accent) {
    expect max(strays(accent, other), strays(other, accent)) > 5.0
  }
}

test "a horn is joined to any letter, and stands out above it on the right" {
  character = each(letters_of_alphabet)
  letter = set_name("{character}\u{31B}", :plate)[0]
  count = strokes_of(character).size
  expect runs_into(letter.shapes[count..], letter.shapes[..count])
  tip = letter.shapes[count].min_by(spot => spot.y) else panic("no horn")
  expect tip.y < letter.bounds.top - 10.0 and tip.x > letter.bounds.center().x
}

// The tops of the letters lean together in the round frame, and their feet do in the arch.
test "a dot below, a hook or a horn never runs into the next letter, or into its marks" {
  set_time_limit(3m)
  (frame, count) = (each(Frame.round, :arch), each(1, 2, 6))
  neighbors =
    characters.map(it => "{it}") + accents.map(it => "I{it}") + ["Ư", "Ỗ", "I\u{303}\u{303}"]
  for marked in "Ị Ỉ Ư Ơ Ữ Ở Ự Ể I\u{31B} T\u{31B} L\u{31B}\u{31B}".words() {
    from = strokes_of(spell(marked).signs[0].character).size
    for neighbor in neighbors {
      letters = set_name("{marked}{neighbor}".repeat(count) + marked, frame)
      for at in 1..letters.size {
        (own, other) = if at % 2 == 1 { (at - 1, at) } else { (at, at - 1) }
        expect not runs_into(letters[own].shapes[from..], letters[other].shapes)
      }
    }
  }
}

test "Đ and Ð are each a D with a bar through its stem" {
  expect spelled("Đức") == "ĐUC"
    and spelled("Đorđe") == "ĐORĐE"
    and spelled("Sigurður") == "SIGURÐUR"
  expect ["Đức", "Đorđe", "Sigurður"].all(name => is_drawn_whole(name))

  strokes = strokes_of(each('Đ', 'Ð'))
  expect strokes[..strokes.size - 1] == strokes_of('D')
  (stem, bar) = (extent(strokes[..1]), extent(strokes[strokes.size - 1..]))
  expect bar.left < stem.left and bar.right > stem.right and bar.top > 28.0 and bar.bottom < 72.0
}
