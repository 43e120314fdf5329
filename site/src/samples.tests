// The made-up scenes that the tests share. Each function makes the same scene from the same number,
// so a run of numbers is a random sample, wherever it starts.
//
// Don't change the scene that a number gives, even by drawing in another order or adding to a list.
// The fingerprints in unchanged.tests are of any_scene, any_with_a_motto and five_objects_anywhere,
// and the scenes at the foot of this file are picked by number. Add a new function instead.
import random { Rng }
import ./alphabet { is_accent, is_in_alphabet }
import ./clearance { has_room_for }
import ./design { Item, Scene, Spot }
import ./edits { with_added }
import ./frames { Frame }
import ./layout { lay_out }
import ./objects { Kind }
import ./ribbon { Place }
import ./spelling { spell }

// Any character or accent that's added to the alphabet is picked up here.
pub const characters = List.filled_by(0x2100, code => Char(code)).filter(is_in_alphabet)
pub const accents = List.filled_by(0x2100, code => Char(code)).filter(is_accent)

fn any_spot(edit rng: Rng) -> Spot { Spot { x: rng.below(1001), y: rng.below(1001) } }

// A name of one line and no motto, with everything else chosen at random.
pub fn any_scene(number: Int) -> Scene {
  var rng = random.new(number)
  kinds = rng.sample(Kind.all, rng.below(6))
  Scene {
    frame: Frame.all[rng.below(6)],
    name: ["", "I", "Jo", "Åsa", "Nemo", "Quincy", "Ex Libris", "Bartholomew!"][rng.below(8)],
    items: kinds.map(kind => Item { kind, spot: any_spot(edit rng), turn: rng.below(360) }),
    head: if rng.chance(0.4) { any_spot(edit rng) } else { none },
    curl: 25 * rng.below(5),
    taper: 25 * rng.below(5),
    tangle: 25 * rng.below(5),
    seed: u16(rng.below(1000)),
  }
}

const mottoes = ["Ex Libris", "From the library of", "1950 - 2020", "Hold fast", "Sức khỏe là vàng"]

// The same, with a motto, and most often a name of two lines.
pub fn any_with_a_motto(number: Int) -> Scene {
  name = ["Margaret Thompson", "Nguyễn Thị Phương Thảo", "Eve"][number % 3]
  Scene {
    ..any_scene(number),
    name,
    motto: mottoes[number % 5],
    motto_place: Place.all[number % 2],
  }
}

// Either of those, with a flip in its past: it's been flipped, or was arranged while it was, or
// both.
pub fn any_flipped(number: Int) -> Scene {
  Scene {
    ..if number % 4 == 3 { any_with_a_motto(number) } else { any_scene(number) },
    is_flipped: number % 3 != 2,
    was_arranged_flipped: number % 3 != 0,
  }
}

// Tangle is at its highest, so there are many crossings.
pub fn any_knotted(number: Int) -> Scene { Scene { ..any_scene(number), tangle: 100 } }

// Five objects that are dropped anywhere, with little water left for them.
pub fn five_objects_anywhere(number: Int) -> Scene {
  var rng = random.stream(number, 7)
  kinds = rng.sample(Kind.all, 5)
  Scene {
    ..any_with_a_motto(number),
    frame: [Frame.oval, :oval, :arch, :shield, :heart][rng.below(5)],
    items: kinds.map(kind => Item { kind, spot: any_spot(edit rng), turn: rng.below(360) }),
  }
}

// One of those in which some object is cramped. It may have been flipped, or arranged while it was.
pub fn five_objects_some_cramped(number: Int) -> Scene {
  var rng = random.stream(number, 8)
  loop {
    scene = Scene {
      ..five_objects_anywhere(rng.below(100_000)),
      is_flipped: rng.chance(0.5),
      was_arranged_flipped: rng.chance(0.3),
    }

    layout = lay_out(scene)
    if layout.props.any(prop => not has_room_for(layout, prop)) { return scene }
  }
}

// Five objects round a name of one line, as the buttons alone would place them.
pub fn five_objects_by_buttons(number: Int) -> Scene {
  var rng = random.stream(number, 9)
  name = ["Nemo", "Émile", "Åsa", "José García", "Quincy", "Bartholomew!"][rng.below(6)]
  pressing(rng.sample(Kind.all[2..], 3), Scene { name, frame: Frame.all[rng.below(6)] })
}

// The scene after a press of each of these objects' buttons.
pub fn pressing(kinds: [Kind], take scene: Scene) -> Scene {
  var next = scene
  for kind in kinds { next = with_added(next, kind) }
  next
}

// Many of these begin or end with a letter that has a protected foot or tail.
const everyday_names = """
  Emma, Leo, Elizabeth, Quinn, Zoe, Liz, Eve, Ella, Lee, Joel, Chloé, Tom, Otto, Jo, J.R., Çağrı,
  Zoë O'Neil, Bartholomew!, Ex Libris, I, Åsa, Nemo, Quincy, Mary-Jane, Alexandra, Charlotte,
  Olivia, Noah, Sam, Isabelle, Liam, José, Łukasz, Tariq, Juliette, Christopher, Al, Ed, T, Bob
  """.split(',')
  .list()
  .map(name => "{name.trim()}")

pub fn everyday_name(number: Int) -> Scene {
  Scene { ..any_scene(number), name: everyday_names[number % everyday_names.size] }
}

const first_names = """
  Margaret, James, Mary, Robert, Patricia, John, Jennifer, Michael, Elizabeth, David, Anne-Marie,
  Christopher, Zoë, José, Łukasz, Nguyễn Thị, J. R. R., Alexandra, Oliver, Mohammed
  """.split(',')
  .list()
  .map(name => "{name.trim()}")

const last_names = """
  Thompson, Smith, Johnson, Williams, Brown, Garcia, Miller, Rodriguez, Martinez, Lee, O'Connor,
  Featherstone, Müller, Phương Thảo, Kowalski, Taylor, Anderson, Smith-Jones, Wright, Patel
  """.split(',')
  .list()
  .map(name => "{name.trim()}")

const long_names = first_names
  .flat_map(first => last_names.map(last => "{first} {last}"))
  .filter(name => spell(name).break_at is not none)

// A first and a last name that take two lines.
pub fn full_name(number: Int) -> Scene {
  var rng = random.stream(number, 4)
  Scene { ..any_scene(number), name: long_names[rng.below(long_names.size)] }
}

pub fn full_name_with_a_motto(number: Int) -> Scene {
  Scene { ..any_with_a_motto(number), name: full_name(number).name }
}

// These have feet, tails, marks and punctuation, which an arm could hide.
const easily_misread_names = [
  "Emma", "Quiz", "Çağrı", "J.R.", "WWWW", "Łukasz 2", "Zoë O'Neil", "Bartholomew!",
]

pub fn easily_misread_name(number: Int) -> Scene {
  Scene { ..any_scene(number), name: easily_misread_names[number % easily_misread_names.size] }
}

// Characters of any kind. Some jumbles have no marks, and in others most letters have one or two.
fn jumble(edit rng: Rng, places: Int) -> Text {
  var text = ""
  marked = [0.0, 0.1, 0.7][rng.below(3)]
  for _ in 0..places {
    text.push_char(characters[rng.below(characters.size)])
    for _ in 0..2 {
      if rng.chance(marked) { text.push_char(accents[rng.below(accents.size)]) }
    }
  }

  text
}

// A name of one line and no motto, which things may brush until it's flipped.
pub fn jumble_on_one_line(number: Int) -> Scene {
  var rng = random.stream(number, 5)
  Scene { ..any_scene(number), name: jumble(edit rng, 1 + rng.below(12)) }
}

// A name of two lines, with the head and the objects dropped anywhere.
pub fn jumble_on_two_lines(number: Int) -> Scene {
  var rng = random.stream(number, 2)
  first = 1 + rng.below(12)
  name = "{jumble(edit rng, first)} {jumble(edit rng, max(12 - first, 1 + rng.below(12)))}"
  Scene { ..any_scene(number), name }
}

// A motto, with a name of one line or two.
pub fn jumble_with_a_motto(number: Int) -> Scene {
  var rng = random.stream(number, 3)
  name = if rng.chance(0.5) {
    jumble_on_two_lines(number).name
  } else {
    jumble(edit rng, rng.below(13))
  }

  motto = jumble(edit rng, 1 + rng.below(24))
  Scene { ..any_scene(number), name, motto, motto_place: Place.all[rng.below(2)] }
}

// The name is from 1 to 12 characters of any kind, and one in ten is followed by an accent.
pub fn jumble_with_few_accents(number: Int) -> Scene {
  var rng = random.stream(number, 1), name = ""
  for _ in 0..1 + rng.below(12) {
    name.push_char(characters[rng.below(characters.size)])
    if rng.chance(0.1) { name.push_char(accents[rng.below(accents.size)]) }
  }

  Scene { ..any_scene(number), name }
}

// A search found this. The first four objects are spread so that the anchor fits nowhere.
pub const overfull = Scene {
  frame: :oval,
  name: "Featherstone Featherstone",
  motto: "Nguyễn Thị Phương Thảo Ç",
  head: Spot { x: 500, y: 380 },
  items: [
    Item { kind: :key, spot: Spot { x: 47, y: 632 }, turn: 32 },
    Item { kind: :trident, spot: Spot { x: 380, y: 705 }, turn: 351 },
    Item { kind: :dagger, spot: Spot { x: 642, y: 243 }, turn: 246 },
    Item { kind: :rose, spot: Spot { x: 1000, y: 668 }, turn: 112 },
    Item { kind: :anchor, spot: Spot { x: 500, y: 500 } },
  ],
}

// The arms' search once gave up an object in each of these, for the sake of a better curve.
pub const once_let_go = [48, 52, 126].map(number => any_scene(number))

// One object is too far, no arm can get round the next, and two are held.
pub const with_every_verdict = any_scene(1600)

// With no name, a flip once sent an arm behind an object that it had passed over.
pub const once_sunk_by_a_flip = any_scene(208)

// In each of these, the mirror image of one object would lie on the name.
pub const flipped_onto_the_name = [102, 202, 362].map(number => any_scene(number))

// Here too, and the clear water that's nearest that object is just out of its arm's reach.
pub const flipped_almost_out_of_reach = any_scene(216)

// An object that's too far has to slide at a flip, which brings it within reach.
pub const flipped_into_reach = any_scene(245)

// The plain mirror image of each of these would have a coil behind the ribbon.
pub const flipped_behind_the_ribbon =
  [35, 146, 269].map(number => any_with_a_motto(number).flipped())
