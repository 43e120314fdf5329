// Places everything but the arms. The ribbon and the name come first, then the head and then each
// object, and whatever would land on something else or outside the frame slides to the nearest
// clear water. Every place is as it's seen on the page, flipped or not.
import ./body { head_of, web_of }
import ./clearance {
  allows_head_ink, coil_room, cramped_room, has_room_for, has_room_for_head, is_off_ribbon,
  keeps_off,
}
import ./design { Item, Scene }
import ./frames { Frame }
import ./geometry { Area, Disc, Point }
import ./jobs { root_sent_to }
import ./lettering { Letter }
import ./name { set_name }
import ./name_rule { NameRule }
import ./objects { Kind, Prop }
import ./paths { Line }
import ./places { settled, settled_head, slid_aside }
import ./ribbon { Ribbon, ribbon_for }

pub data Layout {
  outline: Line,
  letters: List<Letter>,
  name_rule: NameRule,
  ribbon: Ribbon? = none,
  hub: Point,
  props: List<Prop>,
  // The objects that found no clear water, as they were put. They aren't in the picture.
  left_off: List<Prop> = [],
  is_flipped: Bool = false,
}

pub fn lay_out(scene: Scene) -> Layout {
  // No object is lost, even if it fits nowhere.
  claim accounts_for(result, scene.items)

  // No object that's in the picture lies on the ribbon.
  claim every prop in result.props { keeps_off(prop, result.ribbon) }

  // Placing the head and the objects, flipped or not, leaves the lettering as it was set.
  claim identical(result.letters, lettering_for(scene).letters)
  claim identical(result.ribbon, lettering_for(scene).ribbon)

  empty = lettering_for(scene)
  is_flipped = scene.was_arranged_flipped
  arranged = empty.facing(is_flipped).filled(
    scene.head.map(spot => spot.point()),
    scene.items.map(item => prop_of(item, is_flipped)),
    scene.cramped,
  )

  if scene.is_flipped == is_flipped { return arranged }

  // The lettering isn't mirrored, so it may be in the way of something that was clear of it.
  var mirror = empty.facing(scene.is_flipped).filled(
    if scene.head is none { none } else { arranged.chosen_hub().map(hub => hub.mirrored()) },
    arranged.props.map(prop => prop.mirrored()),
    scene.cramped,
    original: arranged,
  )

  // The two of a pair should match, so a flip brings no object into the picture.
  mirror.left_off.append(arranged.left_off.map(prop => prop.mirrored()))
  mirror
}

pub proof fn a_flip_never_moves_the_lettering(scene: Scene) {
  claim if lay_out(scene) returns before {
    if lay_out(scene.flipped()) returns after {
      identical(after.letters, before.letters) and identical(after.ribbon, before.ribbon)
    }
  }
}

// The frame, the ribbon and the name, with the head at home and no objects.
fn lettering_for(scene: Scene) -> Layout {
  claim result.props.is_empty() and result.left_off.is_empty()

  ribbon = ribbon_for(scene.motto, scene.frame, scene.motto_place)
  home = home_in(scene.frame, ribbon)
  letters = set_name(
    scene.name,
    scene.frame,
    taken: ribbon.map(it => it.solid + [web_of(home)]) else [],
    lowered: home.y - scene.frame.head_y,
  )

  name_rule = NameRule.of(scene, letters)
  Layout { outline: scene.frame.outline(), letters, name_rule, ribbon, hub: home, props: [] }
}

// Readies an empty layout for an octopus that's flipped, or isn't.
fn Layout.facing(take self, is_flipped: Bool) -> Layout {
  if is_flipped {
    Layout { ..self, is_flipped, name_rule: @name_rule.flipped() }
  } else {
    self
  }
}

// Adds the head and the objects. A flipped head first rises off any tall accent. `original` is the
// layout that they're the mirror image of, if there is one.
fn Layout.filled(
  take self,
  head: Point?,
  props: [Prop],
  cramped: [Kind],
  original: Layout? = none,
) -> Layout {
  proved require @props.is_empty() and @left_off.is_empty()

  claim identical(result.letters, @letters) and identical(result.ribbon, @ribbon)
  claim every prop in result.props { keeps_off(prop, @ribbon) }
  claim every kind: Kind {
    count_of(kind, result.props) + count_of(kind, result.left_off) == count_of(kind, props)
  }

  var layout = self
  while not allows_head_ink(layout, layout.hub) { layout.hub.y -= 2.0 }
  if head is some(wanted) { layout.hub = settled_head(layout, wanted) }
  for at, wanted in props {
    room = if cramped.has(wanted.kind) { cramped_room } else { coil_room }
    found = if has_room_for(layout, wanted, room: room) {
      wanted
    } else if original is some(it) {
      root = root_sent_to(it, wanted.grip.mirrored()).map(spot => spot.mirrored())
      slid_aside(layout, wanted, props[at + 1..], root)
    } else {
      settled(layout, wanted)
    }

    match found {
      some(prop) => layout.props.push(prop)
      none => layout.left_off.push(wanted)
    }
  }

  layout
}

// Those that are left off come last, so that one which later finds room pushes no other aside.
pub fn Layout.every_prop(self) -> List<Prop> { @props + @left_off }

// Which of these items are cramped, when they're laid out in order in place of the objects.
pub fn Layout.cramped_among(self, items: [Item]) -> List<Kind> {
  var cramped = List<Kind>(), so_far = Layout { ..self, props: [] }
  for item in items {
    prop = prop_of(item, @is_flipped)
    if not has_room_for(so_far, prop, room: cramped_room) { continue }
    if not has_room_for(so_far, prop) { cramped.push(item.kind) }
    so_far.props.push(prop)
  }

  cramped
}

// Where the head that was moved has ended up. It's none if it fit nowhere, and stayed at home.
pub fn Layout.chosen_hub(self) -> Point? {
  if has_room_for_head(self, @hub) { @hub } else { none }
}

// Whether the layout has just these objects, each either in the picture or left off it.
pub spec fn accounts_for(layout: Layout, items: [Item]) -> Bool {
  every kind: Kind {
    layout.props.count(prop => prop.kind == kind) + layout.left_off.count(prop => prop.kind == kind)
      == items.count(item => item.kind == kind)
  }
}

spec fn count_of(kind: Kind, props: [Prop]) -> Int { props.count(prop => prop.kind == kind) }

// Where the hub is until the head is moved. It sinks as far as it has to, to get out from under a
// ribbon.
pub fn home_in(frame: Frame, ribbon: Ribbon?) -> Point {
  var home = frame.home()
  while not head_of(home).all(disc => is_off_ribbon(ribbon, disc.grown(4))) { home.y += 4.0 }
  home
}

fn prop_of(item: Item, is_flipped: Bool) -> Prop {
  Prop { kind: item.kind, grip: item.spot.point(), turn: F64(item.turn).to_radians(), is_flipped }
}

// The parts of the name and the motto that no arm may cover.
pub fn Layout.protected(self) -> List<Area> {
  protected_parts(@letters) + protected_parts(@ribbon?.letters else [])
}

fn protected_parts(letters: [Letter]) -> List<Area> {
  letters.flat_map(letter => [letter.middle] + letter.telling_parts)
}

// Discs that cover the letters, the objects and the ribbon.
pub fn Layout.solids(self) -> List<Disc> {
  @letters.flat_map(letter => letter.solid)
    + @props.flat_map(prop => prop.solid())
    + (@ribbon?.solid else [])
}
