import ./alphabet { strokes_of }
import ./draw_ribbon { draw_ribbon, ribbon_rim }
import ./inks { Ink }
import ./lettering { carried }
import ./picture { difference, tone_at }

fn ribbon(motto: Str, frame: Frame = :plate, place: Place = :top) -> Ribbon {
  ribbon_for(motto, frame, place) else panic("there's no ribbon")
}

fn height_of(letter: Letter) -> F64 { letter.bounds.bottom - letter.bounds.top }

// The shortest and the longest, bare and with the highest and the lowest marks.
pub const odd_mottoes: List<Text> = [
  ".",
  "I",
  "Ex Libris",
  "W".repeat(24),
  "I\u{30A}\u{30A}",
  "I\u{30A}\u{30A}O\u{327}\u{328}",
  "I\u{30A}\u{30A}O\u{327}\u{328}".repeat(9),
  "Ư\u{31B}O\u{327}\u{328}".repeat(12),
]

test "with nothing to draw, there's no ribbon" {
  expect ribbon_for(each("", "  ", "Иван", "♥ \u{301}"), :round, each(Place.all)) is none
}

test "a ribbon is as long as its words need" {
  lengths = ["I", "Ex Libris", "From the library of"].map(motto => {
    face = Area.enclosing(ribbon(motto).band.face())
    words = Area.enclosing(ribbon(motto).letters.flat_map(it => it.bounds.corners()))
    expect (words.left - face.left).is_near(34.0, 0.01) and face.center().x.is_near(500.0, 0.01)
    face.right - face.left
  })

  expect lengths[0] < 100.0 and lengths[1] < 0.7 * lengths[2]
}

test "a ribbon stays on the sheet, and carries its letters and all their marks" {
  set_time_limit(2m)
  set = ribbon(each(odd_mottoes), frame: each(Frame.all), place: each(Place.all))
  for mark in [ribbon_rim(set)] + draw_ribbon(set) {
    sheet = Area { left: 0, top: 0, right: 1000, bottom: 1000 }.grown(-(mark.pen else 0.0) / 2.0)
    expect mark.lines.all(line => line.all(spot => sheet.has(spot)))
  }

  face = set.band.face()
  for shape in set.letters.flat_map(letter => copy letter.shapes) {
    expect shape.all(spot => depth_in(face, spot) > 10.0)
  }
}

test "a ribbon's discs cover it, so that nothing which keeps off them can lie on it" {
  set_time_limit(2m)
  set = ribbon(each(odd_mottoes), frame: each(Frame.oval, :plate), place: each(Place.all))
  for at, mark in [ribbon_rim(set)] + draw_ribbon(set) {
    for spot in mark.lines.flat_map(line => resampled(line, 5.0)) {
      // The rim is covered whole. Inside it, no gap has room for the thinnest tip and its margin.
      spare = (if at == 0 { 0.0 } else { 8.0 }) - (mark.pen else 0.0) / 2.0
      expect set.solid.any(disc => disc.center.distance(spot) <= disc.radius + spare)
    }
  }
}

test "From the library of is at least 35 units tall, and its four words are clearly apart" {
  letters = ribbon("From the library of", frame: each(Frame.all), place: each(Place.all)).letters
  expect letters.size == 16 and letters.all(letter => height_of(letter) >= 35.0)
  for at in 1..letters.size {
    (before, after) = (letters[at - 1].bounds, letters[at].bounds)
    gap = before.center().distance(after.center())
      - (before.right - before.left + after.right - after.left) / 2.0
    expect if at is 4 | 7 | 14 { gap > 24.0 } else { 0.0 < gap < 6.0 }
  }
}

test "however a motto's letter tilts, all of its middle is inside the protected box" {
  character = each('I', 'W', 'O')
  strokes = strokes_of(character)
  ink = Area.enclosing(strokes.flat_map(stroke => stroke.shape))
  set = ribbon("{character}".repeat(each(9, 24)), frame: each(Frame.all), place: each(Place.all))
  for letter in set.letters {
    for corner in Area { ..ink, top: 28, bottom: 72 }.corners() {
      expect letter.middle.distance(carried(corner, strokes[0].shape, letter.shapes[0])) < 0.001
    }
  }
}

test "in every ink, a motto's letters stand out from the ribbon" {
  (set, ink) = (ribbon("I"), each(Ink.all))
  stem = set.letters[0].bounds.center()
  colors = [stem, stem + point(10, 0)].map(spot => {
    ink.color(tone_at(draw_ribbon(set), spot) else panic("there's no ink"))
  })

  expect difference(colors[0], colors[1]) > 350
}
