// Checks that a name can still be read, and is still held, once the arms are drawn over it. These
// tests work out from the ink what has to be in view, and don't take the code's word for it.
import unicode
import ./alphabet { strokes_of }
import ./design { Scene }
import ./frames { Frame }
import ./geometry { Area, Point, point }
import ./layout { Layout, lay_out }
import ./octopus { Octopus }
import ./paths { Line, depth_in }
import ./picture { Picture, marks_over_name, tone_at }
import ./samples {
  accents, characters, everyday_name, full_name, full_name_with_a_motto, jumble_with_few_accents,
}
import ./spelling { spell }

fn is_in_full_view(picture: Picture, part: [Point]) -> Bool {
  [0.8, 0.9, 1.0].all(growth => {
    over = marks_over_name(picture, growth: growth)
    part.all(spot => tone_at(over, spot) is none)
  })
}

// The edge of a letter's last stroke, which is its foot, its tail or its accent if it has one.
fn last_stroke(layout: Layout, letter: Int) -> Line {
  layout.letters[letter].shapes.last() else panic("a letter has no strokes")
}

// A foot is drawn from its corner, which takes up about a third of it.
fn clear_of_corner(stroke: Line) -> Line {
  length = stroke[0].distance(stroke[stroke.size / 2 - 1])
  stroke.filter(spot => spot.distance(stroke[0]) > 0.42 * length)
}

fn foot(layout: Layout, letter: Int) -> Line { clear_of_corner(last_stroke(layout, letter)) }

// Whether the spine of an arm runs over the ink of the name, for three beads or more in all.
pub fn hooks_over_name(octopus: Octopus) -> Bool {
  shapes = octopus.layout.letters.flat_map(letter => letter.shapes.map(it => it + [it[0]]))
  in_front = octopus.weave.in_front.flat_map(it => octopus.arms[it.arm].beads[it.from..it.to])
  in_front.count(bead => shapes.any(shape => depth_in(shape, bead.center) > 0.0)) >= 3
}

test "Emma doesn't read as FMMA" {
  picture = Picture.of(Scene { name: "Emma", frame: :oval })
  layout = picture.octopus.layout
  expect is_in_full_view(picture, foot(layout, 0))
  expect hooks_over_name(picture.octopus)
}

test "Leo doesn't read as IEO" {
  picture = Picture.of(Scene { name: "Leo", frame: :shield })
  layout = picture.octopus.layout
  expect is_in_full_view(picture, foot(layout, 0) + foot(layout, 1))
  expect hooks_over_name(picture.octopus)
}

test "Elizabeth keeps her four feet through five regrowths" {
  set_time_limit(2m)
  picture = Picture.of(Scene { name: "Elizabeth", seed: u16(each(1..=6)) })
  layout = picture.octopus.layout
  expect is_in_full_view(picture, [0, 1, 3, 6].flat_map(letter => foot(layout, letter)))
}

test "Quinn keeps the tail of the Q" {
  picture = Picture.of(Scene { name: "Quinn", frame: :heart })
  layout = picture.octopus.layout
  expect is_in_full_view(picture, last_stroke(layout, 0))
}

test "J.R. keeps both full stops" {
  picture = Picture.of(Scene { name: "J.R." })
  layout = picture.octopus.layout
  expect is_in_full_view(picture, last_stroke(layout, 1) + last_stroke(layout, 3))
}

test "Çağrı keeps the cedilla and the breve, among stout and tangled arms" {
  picture = Picture.of(Scene { name: "Çağrı", tangle: 100, taper: 0 })
  layout = picture.octopus.layout
  expect is_in_full_view(picture, last_stroke(layout, 0) + last_stroke(layout, 2))
}

test "Nemo is hooked, and the key and the anchor are held" {
  octopus = Octopus(Scene {})
  expect octopus.holds is [:held(_), :held(_)] and hooks_over_name(octopus)
}

fn alone(name: Str, frame: Frame = :plate) -> Layout { lay_out(Scene { name, frame, items: [] }) }

fn is_protected(spot: Point, areas: [Area]) -> Bool { areas.any(area => area.has(spot)) }

fn spine(layout: Layout) -> List<Point> { layout.letters[0].solid.map(disc => disc.center) }

fn lies_along(spots: [Point], others: [Point], step: Point, within: F64) -> Bool {
  spots.all(spot => others.any(other => other.distance(spot + step) < within))
}

// Whether arms could whittle one character down to another, by hiding only what isn't protected.
// What's protected has to fit the other closely, and the rest of the other only roughly. An upright
// is 36 units wide here. Twins, such as the two apostrophes, are alike with nothing hidden.
fn can_be_left_as(whole: [Point], protected: [Point], other: [Point]) -> Bool {
  steps = List.filled_by(21, at => point(3.0 * F64(at - 10), 0))
  is_twin = steps.any(step => lies_along(whole, other, step, 15.0))
  not is_twin and steps.any(step => {
    lies_along(protected, other, step, 9.0) and lies_along(other, whole, -step, 24.0)
  })
}

test "no character can be made to read as another by hiding what isn't protected" {
  set_time_limit(2m)
  layouts = characters.map(character => alone("{character}"))
  spines = layouts.map(spine)
  var misread = List<Text>()
  for at, layout in layouts {
    areas = layout.protected()
    protected = spines[at].filter(spot => is_protected(spot, areas))
    for other, character in characters {
      if can_be_left_as(spines[at], protected, spines[other]) {
        misread.push("{characters[at]} as {character}")
      }
    }
  }

  expect misread.join(", ") == ""
}

// The marks are at the ends of the name, where it's tilted the most.
test "every accent and punctuation mark is protected whole" {
  set_time_limit(2m)
  frame = each(Frame.round, :arch)
  punctuation = characters.filter(it => not unicode.is_letter(it) and not it.is_digit())
  for name in punctuation.map(it => "{it}") + accents.map(it => "A{it}") {
    layout = alone("{name}MMMM{name}", frame: frame)
    areas = layout.protected()
    sign = spell(name).signs[0]
    letter_strokes = if sign.accents.is_empty() { 0 } else { strokes_of(sign.character).size }
    for letter in [0, 5] {
      shapes = layout.letters[letter].shapes[letter_strokes..]
      expect shapes.size > 0
      expect shapes.all(shape => shape.all(spot => is_protected(spot, areas)))
    }
  }
}

test "the bar of a Đ has a protected box of its own, however it tilts" {
  (name, frame) = (each("Đức", "Đorđe", "Sigurður", "ÐMMMMĐ"), each(Frame.all))
  layout = alone(name, frame: frame)
  for at, sign in spell(name).signs {
    if sign.character is not 'Đ' | 'Ð' { continue }
    letter = layout.letters[at]
    bar = letter.shapes[strokes_of('D').size]
    expect letter.telling_parts.any(box => bar.all(spot => box.has(spot)))
    expect letter.telling_parts.all(box => layout.protected().has(box))
  }
}

test "Vietnamese names keep their marks and the bar in view, in every frame" {
  set_time_limit(2m)
  name = each("Phạm Thảo", "Trường", "Đức")
  picture = Picture.of(Scene { name, frame: each(Frame.all), tangle: 100 })
  signs = spell(name).signs.filter(sign => sign.character != ' ')
  marks = List.filled_by(signs.size, at => {
    bare = if signs[at].character == 'Đ' { 'D' } else { signs[at].character }
    picture.octopus.layout.letters[at].shapes[strokes_of(bare).size..].flat_map(it => copy it)
  })

  expect marks.count(ink => not ink.is_empty()) == 2
  expect is_in_full_view(picture, marks.flat_map(ink => copy ink))
}

test "a foot is protected right to its end, and its corner is left for an arm" {
  character = each("E", "L", "Z", "Ł", "2")
  layout = alone("{character}MMMM{character}", frame: each(Frame.round, :arch))
  for letter in [0, 5] {
    shapes = layout.letters[letter].shapes
    stroke = if character == "Ł" { shapes[1] } else { last_stroke(layout, letter) }
    expect clear_of_corner(stroke).all(spot => is_protected(spot, layout.protected()))
    expect not is_protected(stroke[0], layout.protected())
  }
}

// Each place is a share of the way across a letter's bounds, and of the way down them.
test "the other parts that README.md lists are protected" {
  (listed, across, down) = each(
    ("ÆQR", 0.9, 1.0),
    ("BU", 0.6, 0.97),
    ("J", 0.1, 0.9),
    ("TZ7D1", 0.1, 0.1),
    ("T57CGS", 0.8, 0.05),
    ("OQ0", 0.48, 0.0),
  )

  for character in listed.chars {
    layout = alone("{character}")
    bounds = layout.letters[0].bounds
    place = point(
      bounds.left + across * (bounds.right - bounds.left),
      bounds.top + down * (bounds.bottom - bounds.top),
    )
    ink = spine(layout).min_by(spot => spot.distance(place)) else panic("no ink")
    expect is_protected(ink, layout.letters[0].telling_parts)
  }
}

fn is_hooked(scene: Scene) -> Bool { hooks_over_name(Octopus(scene)) }

// README.md has the figures for 1000 designs of each kind. Jumbles are hooked so little more often
// than the rule asks that a small sample of them would fail by chance.
test "an arm hooks over the name in at least nine random designs in ten, of each kind" {
  set_time_limit(20m)
  scenes = each(
    List.filled_by(80, everyday_name),
    List.filled_by(500, jumble_with_few_accents),
    List.filled_by(80, full_name),
    List.filled_by(80, full_name_with_a_motto),
    List.filled_by(80, number => everyday_name(number).flipped()),
    List.filled_by(80, number => full_name_with_a_motto(number).flipped()),
  )

  expect 10 * scenes.count(is_hooked) >= 9 * scenes.size
}
