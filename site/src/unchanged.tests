// A saved design or a link has to keep its picture, so these tests compare today's drawings with
// fingerprints of earlier ones. If one fails, people's designs have changed.
import codec
import sha256 { sha256 }
import unicode
import ./design { Scene }
import ./frames { Frame }
import ./geometry { point }
import ./layout { lay_out }
import ./picture { Picture }
import ./ribbon { Place }
import ./samples { any_scene, any_with_a_motto, five_objects_anywhere }
import ./svg { path_data, svg_file }

fn fingerprint(text: Str) -> Text { codec.hex(sha256(text)[..8]) }

pub fn scene_print(scene: Scene) -> Text {
  fingerprint(svg_file(Picture.of(scene).marks(:vermilion, :waves), :vermilion))
}

fn picture_print(name: Str) -> Text { scene_print(Scene { name }) }

test picture_print {
  "Nemo"   => "49c38b090de808bd"
  "Nguyễn" => "66d599c0739b632c"
  "Strauß" => "f92cfc16d8ea529b"
}

// The page's first alphabet is written out here, so that adding to the real one doesn't change it.
const first_characters = "ABCDEFGHIJKLMNOPQRSTUVWXYZÆØŁ0123456789&-+.'’!"

const first_accents =
  "\u{300}\u{301}\u{302}\u{303}\u{304}\u{306}\u{307}\u{308}\u{30A}\u{30B}\u{30C}"
    + "\u{326}\u{327}\u{328}"

// A letter only took an accent where Unicode has one character for the two as a capital.
fn is_in_first_alphabet(typed: Str) -> Bool {
  capital = unicode.upper(typed)
  parts = unicode.nfd(capital).chars.list()
  capital.char_count() == 1
    and first_characters.contains("{parts[0]}")
    and parts[1..].all(part => first_accents.contains("{part}"))
}

// All that the arms and the ink take from a name.
fn outlines(name: Str, frame: Frame) -> Text {
  layout = lay_out(Scene { name, frame, items: [] })
  shapes = layout.letters.flat_map(letter => copy letter.shapes)
  boxes = layout.protected().map(area => area.corners())
  path_data(shapes + boxes + [layout.solids().map(disc => disc.center)])
}

test "each character of the first alphabet, with each accent that it took, is set as it was" {
  set_time_limit(2m)
  typed = List.filled_by(0x2100, code => "{Char(code)}").filter(it => is_in_first_alphabet(it))
  drawings = typed.chunks(3).map(name => outlines(name.join(""), :round))
  expect typed.size == 407
  expect fingerprint(drawings.join("")) == "48de7eb61fbc2f2f"
}

// These have a name of one line and no motto, in every frame, with the head and objects anywhere.
test "designs from before there were mottoes keep their pictures" {
  set_time_limit(3m)
  scenes = List.filled_by(24, any_scene) + [Scene { name: "Ada Lovelace" }]
  expect fingerprint(scenes.map(scene_print).join("")) == "05060cb2de973e04"
}

fn places_in(scene: Scene) -> Text {
  layout = lay_out(scene)
  path_data([[layout.hub]] + layout.props.map(prop => [prop.grip, prop.on_sheet(point(0, 99))]))
}

test "designs from before there were mottoes keep their head and objects where they were" {
  set_time_limit(3m)
  places = List.filled_by(400, number => places_in(any_scene(number)))
  expect fingerprint(places.join("")) == "232344d77a4db164"
}

test "designs with a motto, from before there was a Flip, keep their pictures" {
  set_time_limit(3m)
  prints = List.filled_by(18, number => scene_print(any_with_a_motto(number)))
  expect fingerprint(prints.join("")) == "3d75bb26702f8971"
}

// The flip of number 6 turned an object or slid it over 120 units, so that one needn't be kept.
test "five objects keep their places from before the cramped ones were saved, flipped or not" {
  set_time_limit(3m)
  scenes = List.filled_by(200, five_objects_anywhere)
  flips = (scenes[..6] + scenes[7..]).map(scene => scene.flipped())
  expect fingerprint((scenes + flips).map(places_in).join("")) == "f0303d845568e567"
}

expect picture_print("Ɗanjuma") == picture_print("Danjuma")

test "with nothing to draw for a motto, Mom has the picture from before there were mottoes" {
  scene = Scene {
    frame: :heart,
    name: "Mom",
    motto: each("", "Иван"),
    motto_place: each(Place.all),
  }

  expect scene_print(scene) == "261fd0eb8937b9ef"
}
