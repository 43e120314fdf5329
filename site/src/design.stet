// Everything that a person chooses. The same design always gives the same picture.
import json { Json }
import ./frames { Frame }
import ./geometry { Point, point }
import ./inks { Ink, Water }
import ./objects { Kind }
import ./ribbon { Place }
import ./spelling { spell, spell_motto }

// Three arms are always left for the name and the empty water.
pub const most_objects = 5

pub type Dial = Int where 0 <= it <= 100
pub type Coordinate = Int where 0 <= it <= 1000
pub type Degrees = Int where 0 <= it < 360

// A name or a motto, as it was typed. That's room for the 80 characters of a field, which are two
// full lines with two marks on each letter.
pub type Wording = Text where it.size <= 240

pub data Spot { x: Coordinate, y: Coordinate }
pub data Item { key kind: Kind, spot: Spot, turn: Degrees = 0 }

pub type Items = List<Item>
  where it.size <= most_objects and it.all(item => it.count(other => other.kind == item.kind) == 1)

pub type Kinds = List<Kind> where it.size <= most_objects

// All that the arms depend on. `head` is none until it has been moved from its place in the frame.
pub data Scene {
  frame: Frame = :round,
  name: Wording = "Nemo",
  motto: Wording = "",
  motto_place: Place = :top,
  items: Items = [
    Item { kind: :key, spot: Spot { x: 165, y: 470 }, turn: 350 },
    Item { kind: :anchor, spot: Spot { x: 825, y: 450 }, turn: 15 },
  ],
  // The objects that were cramped when they were last arranged. Each stays for as long as it fits
  // there, where any other would look for more room.
  cramped: Kinds = [],
  head: Spot? = none,
  curl: Dial = 60,
  taper: Dial = 50,
  tangle: Dial = 40,
  seed: u16 = 1,
  is_flipped: Bool = false,
  // `items` and `head` are as they looked when they were last arranged, flipped or not. A flip
  // leaves them alone, so that a second one brings back just what was there.
  was_arranged_flipped: Bool = false,
}

pub data Design { scene: Scene = Scene {}, ink: Ink = :vermilion, water: Water = :waves }

pub Spot is Json
pub Item is Json
pub Scene is Json
pub Design is Json

pub fn Scene.has(self, kind: Kind) -> Bool { @items.any(item => item.kind == kind) }

// This goes by what's drawn, so a motto that's all left out counts as none.
pub fn Scene.has_one_line_and_no_motto(self) -> Bool {
  spell(@name).break_at is none and spell_motto(@motto).signs.is_empty()
}

pub fn Scene.flipped(self) -> Scene { Scene { ..self, is_flipped: not @is_flipped } }

pub proof fn a_second_flip_undoes_the_first(scene: Scene) {
  claim scene.flipped().is_flipped != scene.is_flipped
  claim identical(scene.flipped().flipped(), scene)
}

pub fn Spot.point(self) -> Point { point(F64(@x), F64(@y)) }

// The nearest spot on the sheet.
pub fn Spot.near(place: Point) -> Spot {
  Spot { x: place.x.round().to_int_clamped(0, 1000), y: place.y.round().to_int_clamped(0, 1000) }
}

// A dial's setting, from 0 to 1.
pub fn share(dial: Dial) -> F64 { F64(dial) / 100.0 }
