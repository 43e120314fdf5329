// How near the head and the objects may come to the name. There are three rules, and not one,
// because saved designs have to keep their pictures, and the two of a pair have to match.
import ./design { Scene }
import ./geometry { Area, Disc, Point }
import ./lettering { Letter }
import ./objects { object_gap, object_radius, object_spill }

// Besides what each says, the water for the head and for a coil is outside the letters' bounds.
pub type NameRule =
  // An unflipped design with one line and no motto. An object only keeps off the letters' strokes,
  // so it may brush a serif or a rim, as it may in the links that people already have.
  | may_brush
  // Any other unflipped design. Everything keeps out of a box round each letter's marks and rim.
  | outside_boxes(boxes: List<Area>)
  // A flipped design. Nothing touches the name's ink, but nothing slides just for a margin. So it's
  // enough if a thing's mirror image is outside the bounds, and the boxes if the design had them.
  | off_ink(boxes: List<Area>)

// The rule for a scene's letters, until they're flipped.
pub fn NameRule.of(scene: Scene, letters: [Letter]) -> NameRule {
  if scene.has_one_line_and_no_motto() { return :may_brush }
  :outside_boxes(letters.map(letter => letter.box()))
}

pub fn NameRule.flipped(self) -> NameRule {
  match self {
    :may_brush => :off_ink([])
    :outside_boxes(boxes) | :off_ink(boxes) => :off_ink(boxes)
  }
}

// Whether a disc can be kept clear for the head or for a coil.
pub fn NameRule.allows_water(self, letters: [Letter], disc: Disc) -> Bool {
  match self {
    :may_brush => is_outside_bounds(letters, disc)
    :outside_boxes(boxes) => is_outside_bounds(letters, disc) and is_outside(boxes, disc)
    :off_ink(boxes) => it_or_its_mirror(disc, it => is_outside_bounds(letters, it))
      and it_or_its_mirror(disc, it => is_outside(boxes, it))
  }
}

// Whether an object may lie here. `solid` is the discs that it's made of.
pub fn NameRule.allows_object(self, letters: [Letter], grip: Point, solid: [Disc]) -> Bool {
  match self {
    :may_brush => is_off_strokes(letters, grip, solid)
    :outside_boxes(boxes) => solid.all(disc => is_outside(boxes, disc.grown(object_spill)))
    :off_ink(boxes) => solid.all(disc => {
      it_or_its_mirror(disc.grown(object_spill), it => is_outside(boxes, it))
    })
  }
}

// Whether the ink of the head or of an object may lie here. This is slow, so ask it last.
pub fn NameRule.allows_ink(self, letters: [Letter], ink: fn() -> List<Disc>) -> Bool {
  match self {
    :may_brush | :outside_boxes(_) => true
    :off_ink(_) => is_off_ink(letters, ink())
  }
}

fn it_or_its_mirror(disc: Disc, is_clear: fn(Disc) -> Bool) -> Bool {
  is_clear(disc) or is_clear(disc.mirrored())
}

fn is_outside_bounds(letters: [Letter], disc: Disc) -> Bool {
  letters.all(letter => letter.bounds.distance(disc.center) > disc.radius)
}

fn is_outside(boxes: [Area], disc: Disc) -> Bool {
  boxes.all(box => box.distance(disc.center) > disc.radius)
}

// It only looks at the letters that are near the object's grip.
fn is_off_strokes(letters: [Letter], grip: Point, solid: [Disc]) -> Bool {
  letters.all(letter => {
    letter.bounds.distance(grip) >= object_radius + 60.0
      or solid.all(disc => letter.solid.all(stroke => stroke.gap(disc) > object_gap))
  })
}

fn is_off_ink(letters: [Letter], discs: [Disc]) -> Bool {
  not letters.any(letter => {
    box = letter.box()
    discs.any(disc => box.distance(disc.center) <= disc.radius and letter.is_under(disc))
  })
}
