// Arms that are laid out by hand, and scenes that are made up, for the tests of the rules.
import random { Rng }
import ./arm { Arm, Arms, arm_count, bead_spacing }
import ./clearance { has_room_for }
import ./design { Item, Scene, Spot }
import ./edits { with_added }
import ./frames { Frame }
import ./geometry { Disc, Point, point }
import ./layout { lay_out }
import ./objects { Kind }
import ./ribbon { Place }

// An arm that runs straight from each corner to the next.
pub fn arm_through(corners: [Point], radius: F64 = 8.0) -> Arm {
  var beads = List<Disc>()
  for at in 1..corners.size {
    (from, to) = (corners[at - 1], corners[at])
    steps = (from.distance(to) / bead_spacing).to_int_clamped(1, 1000)
    for step in 0..steps {
      beads.push(Disc { center: from + (to - from) * (F64(step) / F64(steps)), radius })
    }
  }

  beads.push(Disc { center: corners[corners.size - 1], radius })
  Arm { beads }
}

// Makes up the eight with stubs that are far off the sheet.
pub fn eight_with(arms: [Arm]) -> Arms {
  List.filled_by(arm_count, number => {
    x = -5000.0 - 100.0 * F64(number)
    if number < arms.size { copy arms[number] } else { arm_through([point(x, 0), point(x, 20)]) }
  })
}

// A scene in which everything is chosen at random. The same number gives the same scene.
pub fn any_scene(number: Int) -> Scene {
  var rng = random.new(number)
  kinds = rng.sample(Kind.all, rng.below(6))
  Scene {
    frame: Frame.all[rng.below(6)],
    name: ["", "I", "Jo", "Åsa", "Nemo", "Quincy", "Ex Libris", "Bartholomew!"][rng.below(8)],
    items: kinds.map(kind => Item { kind, spot: any_spot(edit rng), turn: rng.below(360) }),
    head: if rng.chance(0.4) { any_spot(edit rng) } else { none },
    curl: 25 * rng.below(5),
    taper: 25 * rng.below(5),
    tangle: 25 * rng.below(5),
    seed: u16(rng.below(1000)),
  }
}

const mottoes = ["Ex Libris", "From the library of", "1950 - 2020", "Hold fast", "Sức khỏe là vàng"]

// The same, with a motto, and most often a name of two lines.
pub fn lettered(number: Int) -> Scene {
  name = ["Margaret Thompson", "Nguyễn Thị Phương Thảo", "Eve"][number % 3]
  Scene {
    ..any_scene(number),
    name,
    motto: mottoes[number % 5],
    motto_place: Place.all[number % 2],
  }
}

// Either of those, with a flip in its past: it's been flipped, or was arranged while it was, or
// both.
pub fn any_flipped(number: Int) -> Scene {
  Scene {
    ..if number % 4 == 3 { lettered(number) } else { any_scene(number) },
    is_flipped: number % 3 != 2,
    was_arranged_flipped: number % 3 != 0,
  }
}

// Five objects that are dropped anywhere, with little water left for them.
pub fn five_dropped(number: Int) -> Scene {
  var rng = random.stream(number, 7)
  kinds = rng.sample(Kind.all, 5)
  Scene {
    ..lettered(number),
    frame: [Frame.oval, :oval, :arch, :shield, :heart][rng.below(5)],
    items: kinds.map(kind => Item { kind, spot: any_spot(edit rng), turn: rng.below(360) }),
  }
}

// One of those in which some object is in a tight place. It may have been flipped, or arranged
// while it was.
pub fn packed(number: Int) -> Scene {
  var rng = random.stream(number, 8)
  loop {
    scene = Scene {
      ..five_dropped(rng.below(100_000)),
      is_flipped: rng.chance(0.5),
      was_arranged_flipped: rng.chance(0.3),
    }

    layout = lay_out(scene)
    if layout.props.any(prop => not has_room_for(layout, prop)) { return scene }
  }
}

// The scene after a press of each of these objects' buttons.
pub fn pressing(kinds: [Kind], take scene: Scene) -> Scene {
  var next = scene
  for kind in kinds { next = with_added(next, kind) }
  next
}

// Five objects round a name of one line, as the buttons alone would place them.
pub fn by_buttons(number: Int) -> Scene {
  var rng = random.stream(number, 9)
  name = ["Nemo", "Émile", "Åsa", "José García", "Quincy", "Bartholomew!"][rng.below(6)]
  pressing(rng.sample(Kind.all[2..], 3), Scene { name, frame: Frame.all[rng.below(6)] })
}

// A search found this. The first four objects are spread so that the anchor fits nowhere.
pub const overfull = Scene {
  frame: :oval,
  name: "Featherstone Featherstone",
  motto: "Nguyễn Thị Phương Thảo Ç",
  head: Spot { x: 500, y: 380 },
  items: [
    Item { kind: :key, spot: Spot { x: 47, y: 632 }, turn: 32 },
    Item { kind: :trident, spot: Spot { x: 380, y: 705 }, turn: 351 },
    Item { kind: :dagger, spot: Spot { x: 642, y: 243 }, turn: 246 },
    Item { kind: :rose, spot: Spot { x: 1000, y: 668 }, turn: 112 },
    Item { kind: :anchor, spot: Spot { x: 500, y: 500 } },
  ],
}

fn any_spot(edit rng: Rng) -> Spot { Spot { x: rng.below(1001), y: rng.below(1001) } }
