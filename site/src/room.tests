// Checks that the name's lines, the ribbon, the head and the objects keep apart. These tests
// measure the ink itself, and not the discs and boxes that the layout goes by.
import ./design { Item, Scene, Spot, Wording }
import ./draw_head { draw_head }
import ./draw_name { draw_name }
import ./draw_object { draw_object }
import ./draw_ribbon { draw_ribbon, ribbon_rim }
import ./edits { Piece, place_of, with_moved }
import ./frames { Frame }
import ./geometry { Area, point }
import ./layout { lay_out }
import ./marks { Mark, filled, stroked }
import ./name { by_line }
import ./objects { Kind }
import ./octopus { Octopus }
import ./paths { Line, depth_in, path, resampled }
import ./ribbon { Place, odd_mottoes }
import ./samples { any_scene, jumble_on_one_line, jumble_on_two_lines, jumble_with_a_motto }

// One line of a mark. Its ink reaches `spread` from that line, and fills it too if it's
// `is_filled`.
data Blot { line: Line, spread: F64, is_filled: Bool, box: Area }

fn blots_of(marks: [Mark]) -> List<Blot> {
  marks.flat_map(mark => mark.lines.map(line => {
    (spread, is_filled) = ((mark.pen else 0.0) / 2.0, mark.pen is none)
    Blot {
      line: if is_filled { line + [line[0]] } else { copy line },
      spread,
      is_filled,
      box: Area.enclosing(line).grown(spread),
    }
  }))
}

fn Blot.runs_onto(self, other: Blot) -> Bool {
  near = other.box.grown(@spread)
  (@line + resampled(@line, 2.0)).any(
    spot => near.has(spot) and {
      depth = depth_in(other.line, spot)
      depth.abs() < @spread + other.spread or (other.is_filled and depth > 0.0)
    }
  )
}

fn do_meet(some_ink: [Blot], other_ink: [Blot]) -> Bool {
  some_ink.any(
    a => other_ink.any(b => a.box.overlaps(b.box) and (a.runs_onto(b) or b.runs_onto(a)))
  )
}

test "ink meets ink that it crosses, lies inside or brushes with its pen" {
  disc = blots_of([filled(:skin, path("O 0 0 50"))])
  expect do_meet(disc, blots_of([stroked(:line, 1, path("M -90 0 L 90 0"))]))
  expect do_meet(disc, blots_of([filled(:skin, path("O 5 5 5"))]))
  expect do_meet(disc, blots_of([stroked(:line, 9, path("M 54 -90 L 54 90"))]))
  expect not do_meet(disc, blots_of([stroked(:line, 7, path("M 54 -90 L 54 90 O 0 0 60"))]))
}

// Says what lies on what. The name has its widest rim, which is in Black on Deep.
pub fn overlaps_in(scene: Scene) -> List<Text> {
  layout = lay_out(scene)
  var found = List<Text>(), inks = List<(Text, List<Blot>)>()
  for at, line in by_line(scene.name, layout.letters) {
    inks.push(("line {at + 1}", blots_of(draw_name(line, :black, :deep))))
  }

  if layout.ribbon is some(ribbon) {
    inks.push(("the ribbon", blots_of([ribbon_rim(ribbon)] + draw_ribbon(ribbon))))
  }

  lettering_count = inks.size
  inks.push(("the head", blots_of(draw_head(layout.hub, is_flipped: layout.is_flipped))))
  for prop in layout.props {
    inks.push(("the {prop.kind.name}", blots_of(draw_object(prop))))
  }

  for at, (name, ink) in inks[..lettering_count] {
    for (other, other_ink) in inks[at + 1..] {
      if do_meet(ink, other_ink) { found.push("{name} meets {other}") }
    }
  }

  shapes = layout.letters.flat_map(letter => copy letter.shapes)
  if shapes.any(shape => shape.any(spot => depth_in(layout.outline, spot) < 13.5)) {
    found.push("the name meets the frame")
  }

  found
}

test "no mark of one line touches the other line, the head or the frame" {
  set_time_limit(3m)
  (high, low) = ("I\u{30A}\u{30A}", "O\u{327}\u{328}")
  name = each(
    "Nguyễn Thị Phương Thảo",
    "{low.repeat(each(1, 12))} {high.repeat(12)}",
    "{high.repeat(12)} {low.repeat(12)}",
    "{(high + low).repeat(3)} {(low + high).repeat(3)}",
    "WWWWWWWWWWWW WWWWWWWWWWWW",
    "- ............",
  )

  expect overlaps_in(Scene { name, frame: each(Frame.all) }) == []
}

// A design with one line and no motto only has to keep clear when it's flipped.
test "whatever is typed, and wherever things are dropped, nothing lies on the lettering" {
  set_time_limit(10m)
  scene = if each(true, false) {
    number = each(0..150)
    each(jumble_on_two_lines(number), jumble_with_a_motto(number))
  } else {
    number = each(0..100)
    Scene {
      ..each(
        any_scene(number),
        jumble_on_one_line(number),
        jumble_on_two_lines(number),
        jumble_with_a_motto(number),
      ),
      is_flipped: true,
      was_arranged_flipped: number % 3 == 0,
    }
  }

  expect overlaps_in(scene) == []
}

test "the tallest and widest names and ribbons keep apart, and off the head and the frame" {
  set_time_limit(5m)
  (frame, motto_place) = (each(Frame.all), each(Place.all))
  marked = "I\u{30A}\u{30A}O\u{327}\u{328}"
  for name in ["ÅÇ", "ÇÅÅÅÇ", marked, marked.repeat(6), "{marked.repeat(3)} {marked.repeat(6)}"] {
    for motto in odd_mottoes {
      expect overlaps_in(Scene { frame, name, motto, motto_place, items: [] }) == []
    }
  }
}

const bookplate = Scene { name: "Margaret Thompson", motto: "Ex Libris" }

test "Margaret Thompson's bookplate has tall letters, and its key and anchor are held" {
  set_time_limit(2m)
  scene = Scene { ..bookplate, frame: each(Frame.all), motto_place: each(Place.all) }
  octopus = Octopus(scene)
  expect overlaps_in(scene) == [] and octopus.holds is [:held(_), :held(_)]
  expect octopus.layout.letters.size == 16 and octopus.layout.ribbon?.letters.size == 8
  expect octopus.layout.letters.all(letter => letter.bounds.bottom - letter.bounds.top >= 60.0)
}

test "what's dropped on the ribbon, between the lines or at the top of the sheet slides clear" {
  var scene = Scene { ..bookplate, frame: :plate }
  drops = [
    (Piece.object(:key), point(500, 50)),
    (Piece.object(:anchor), point(500, 730)),
    (Piece.head, point(420, 0)),
  ]

  for (piece, drop) in drops {
    start = place_of(lay_out(scene), piece) else panic("a piece was left off")
    scene = with_moved(scene, piece, drop - start)
    end = place_of(lay_out(scene), piece) else panic("a piece was left off")
    expect overlaps_in(scene) == [] and end.distance(drop) < start.distance(drop)
  }
}

test "the head can go back to its first place, when a ribbon has moved that" {
  scene = Scene { ..bookplate, frame: each(Frame.all), motto: "Ỗ Ç", items: [] }
  home = lay_out(scene).hub
  away = with_moved(scene, :head, point(-120, 30))
  expect home.y > scene.frame.head_y
  expect lay_out(with_moved(away, :head, home - lay_out(away).hub)).hub == home
}

test "a heart full of Ws still has all its letters, and nothing lies on them" {
  set_time_limit(2m)
  kinds: List<Kind> = [:key, :anchor, :bottle, :rose, :trident]
  spot = each(Spot { x: 500, y: 100 }, Spot { x: 500, y: 650 }, Spot { x: 500, y: 880 })
  scene = Scene {
    frame: :heart,
    name: "{"W".repeat(12)} {"W".repeat(12)}",
    motto: "W".repeat(24),
    motto_place: each(Place.all),
    items: kinds.map(kind => Item { kind, spot }),
  }

  octopus = Octopus(scene)
  expect octopus.layout.letters.size == 24 and octopus.layout.ribbon?.letters.size == 24
  expect octopus.arms.size == 8 and octopus.holds.size + octopus.layout.left_off.size == 5
  expect overlaps_in(scene) == []
}

test "any name and motto can be laid out" (
  name: Wording,
  motto: Wording,
  frame: Frame,
  motto_place: Place,
) {
  layout = lay_out(Scene { name, motto, frame, motto_place, items: [] })
  expect (layout.ribbon?.letters.size else 0) <= 24
}

test "beside a motto, the rim of a tall accent keeps off the web" {
  name = each("Ĝ", "Ú", "D\u{309}", "Å")
  scene = Scene { frame: each(Frame.all), name, motto: "Ex Libris", motto_place: each(Place.all) }
  expect overlaps_in(scene) == []
}

test "in the heart, a flipped head rises just off the accent that its web would touch" {
  scene = Scene { frame: :heart, name: each("Å", "Ĝ", "Ú") }
  expect overlaps_in(scene) == ["line 1 meets the head"] and overlaps_in(scene.flipped()) == []
  hub = lay_out(scene.flipped()).hub
  expect hub.x == 500.0 and 390.0 < hub.y < 408.0
}
