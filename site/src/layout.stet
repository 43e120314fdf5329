// Places everything but the arms. The ribbon and the name come first, then the head and then each
// object, and whatever would land on something else or outside the frame slides to the nearest
// clear water. Every place is as it's seen on the page, flipped or not.
import math { tau }
import ./body { head_ink, head_of, web_of }
import ./design { Item, Scene, Spot }
import ./frames { Frame }
import ./geometry { Area, Disc, Point, apart, point, sheet_size, toward }
import ./holds { can_reach }
import ./jobs { root_sent_to }
import ./lettering { Letter, set_name }
import ./name_rule { NameRule }
import ./objects { Kind, Prop, object_gap, object_radius, object_spill }
import ./paths { Line, depth_in }
import ./ribbon { Ribbon, ribbon_for }

// The water that an arm needs round an object's grip, to coil there.
const coil_room = 60.0

// And the least that an object makes do with, in a tight place.
const tight_room = 20.0

// The water that the arms need round the web, to turn aside.
const turning_room = 72.0

// Any nearer to the frame than this, and the arms on that side are crushed together.
const least_hub_depth = 220.0

const either_way = [0.0, 1.0, -1.0, 2.0]
const short_slide = 120.0
const ring_spacing = 12.0

// The rings can miss the little water that a drag this short has, so then every spot is tried.
const nudge = 30.0

const sheet = Area { left: 0, top: 0, right: sheet_size, bottom: sheet_size }

pub data Layout {
  outline: Line,
  letters: List<Letter>,
  name_rule: NameRule,
  ribbon: Ribbon? = none,
  hub: Point,
  props: List<Prop>,
  // The objects that found no clear water, as they were put. They aren't in the picture.
  left_off: List<Prop> = [],
  is_flipped: Bool = false,
}

pub fn lay_out(scene: Scene) -> Layout {
  // No object is lost, even if it fits nowhere.
  claim accounts_for(result, scene.items)

  // No object that's in the picture lies on the ribbon.
  claim every prop in result.props { keeps_off(prop, result.ribbon) }

  // Placing the head and the objects, flipped or not, leaves the lettering as it was set.
  claim identical(result.letters, lettering_for(scene).letters)
  claim identical(result.ribbon, lettering_for(scene).ribbon)

  empty = lettering_for(scene)
  is_flipped = scene.was_arranged_flipped
  arranged = empty.facing(is_flipped).filled(
    scene.head.map(spot => spot.point()),
    scene.items.map(item => prop_of(item, is_flipped)),
    scene.cramped,
  )

  if scene.is_flipped == is_flipped { return arranged }

  // The lettering isn't mirrored, so it may be in the way of something that was clear of it.
  var mirror = empty.facing(scene.is_flipped).filled(
    if scene.head is none { none } else { arranged.chosen_hub().map(hub => hub.mirrored()) },
    arranged.props.map(prop => prop.mirrored()),
    scene.cramped,
    original: arranged,
  )

  // The two of a pair should match, so a flip brings no object into the picture.
  mirror.left_off.append(arranged.left_off.map(prop => prop.mirrored()))
  mirror
}

pub proof fn a_flip_never_moves_the_lettering(scene: Scene) {
  claim if lay_out(scene) returns before {
    if lay_out(scene.flipped()) returns after {
      identical(after.letters, before.letters) and identical(after.ribbon, before.ribbon)
    }
  }
}

// The frame, the ribbon and the name, with the head at home and no objects.
fn lettering_for(scene: Scene) -> Layout {
  claim result.props.is_empty() and result.left_off.is_empty()

  ribbon = ribbon_for(scene.motto, scene.frame, scene.motto_place)
  home = home_in(scene.frame, ribbon)
  letters = set_name(
    scene.name,
    scene.frame,
    taken: ribbon.map(it => it.solid + [web_of(home)]) else [],
    lowered: home.y - scene.frame.head_y,
  )

  name_rule = NameRule.of(scene, letters)
  Layout { outline: scene.frame.outline(), letters, name_rule, ribbon, hub: home, props: [] }
}

// Readies an empty layout for an octopus that's flipped, or isn't.
fn Layout.facing(take self, is_flipped: Bool) -> Layout {
  if is_flipped {
    Layout { ..self, is_flipped, name_rule: @name_rule.flipped() }
  } else {
    self
  }
}

// Adds the head and the objects. A flipped head first rises off any tall accent. `original` is the
// layout that they're the mirror image of, if there is one.
fn Layout.filled(
  take self,
  head: Point?,
  props: [Prop],
  cramped: [Kind],
  original: Layout? = none,
) -> Layout {
  proved require @props.is_empty() and @left_off.is_empty()

  claim identical(result.letters, @letters) and identical(result.ribbon, @ribbon)
  claim every prop in result.props { keeps_off(prop, @ribbon) }
  claim every kind: Kind {
    count_of(kind, result.props) + count_of(kind, result.left_off) == count_of(kind, props)
  }

  var layout = self
  while not layout.allows_head_ink(layout.hub) { layout.hub.y -= 2.0 }
  if head is some(wanted) { layout.hub = layout.settled_head(wanted) }
  for at, wanted in props {
    room = if cramped.has(wanted.kind) { tight_room } else { coil_room }
    found = if layout.has_room_for(wanted, room: room) {
      wanted
    } else if original is some(it) {
      root = root_sent_to(it, wanted.grip.mirrored()).map(spot => spot.mirrored())
      layout.slid_aside(wanted, props[at + 1..], root)
    } else {
      layout.settled(wanted)
    }

    match found {
      some(prop) => layout.props.push(prop)
      none => layout.left_off.push(wanted)
    }
  }

  layout
}

// Settles an object that a flip has left with no room. It keeps off the places of the `later` ones,
// so as not to push them aside, and within reach of its own arm's `root` if it can. The pair should
// match, so it would rather be cramped than turn or move far.
fn Layout.slid_aside(self, wanted: Prop, later: [Prop], root: Point?) -> Prop? {
  claim if result is some(prop) { prop.kind == wanted.kind and keeps_off(prop, @ribbon) }

  crowded = Layout { ..self, props: @props + [wanted] + later }
  for (arm_root, room) in [(root, coil_room), (none, coil_room), (none, tight_room)] {
    found = nearest(wanted.grip, short_slide, grip => {
      grip.distance(wanted.grip) <= short_slide
        and can_reach(arm_root else grip, grip)
        and crowded.has_room_for(Prop { ..wanted, grip }, room: room)
    })

    if found is some(grip) { return Prop { ..wanted, grip } }
  }

  // The last near place may lie between the rings, or be one that a later object has to leave.
  staying = later.filter(prop => @has_room_for(prop, room: tight_room))
  Layout { ..self, props: @props + [wanted] + staying }.squeezed_in(wanted)
    else crowded.settled(wanted)
}

// The nearest place of all that takes an object at its own angle, however tightly. It's none if
// there isn't one within a short slide.
pub fn Layout.squeezed_in(self, wanted: Prop) -> Prop? {
  claim if result is some(prop) { prop.kind == wanted.kind and keeps_off(prop, @ribbon) }

  grip = try nearest_of_all(wanted.grip, short_slide, grip => {
    @has_room_for(Prop { ..wanted, grip }, room: tight_room)
  })

  Prop { ..wanted, grip }
}

// Those that are left off come last, so that one which later finds room pushes no other aside.
pub fn Layout.every_prop(self) -> List<Prop> { @props + @left_off }

// Which of these items fit only tightly, when they're laid out in order in place of the objects.
pub fn Layout.cramped_among(self, items: [Item]) -> List<Kind> {
  var cramped = List<Kind>(), so_far = Layout { ..self, props: [] }
  for item in items {
    prop = prop_of(item, @is_flipped)
    if not so_far.has_room_for(prop, room: tight_room) { continue }
    if not so_far.has_room_for(prop) { cramped.push(item.kind) }
    so_far.props.push(prop)
  }

  cramped
}

// Where the head that was moved has ended up. It's none if it fit nowhere, and stayed at home.
pub fn Layout.chosen_hub(self) -> Point? {
  if @has_room_for_head(@hub) { @hub } else { none }
}

// Whether the layout has just these objects, each either in the picture or left off it.
pub spec fn accounts_for(layout: Layout, items: [Item]) -> Bool {
  every kind: Kind {
    layout.props.count(prop => prop.kind == kind) + layout.left_off.count(prop => prop.kind == kind)
      == items.count(item => item.kind == kind)
  }
}

spec fn count_of(kind: Kind, props: [Prop]) -> Int { props.count(prop => prop.kind == kind) }

// The claim has its own measure and README.md's number, so a slip in the code can't change both.
spec fn keeps_off(prop: Prop, ribbon: Ribbon?) -> Bool {
  if ribbon is some(it) {
    every disc in prop.solid() {
      every other in it.solid {
        apart(other.center, disc.center) - other.radius - (disc.radius + 8.0) > 0.0
      }
    }
  }
}

// Where the hub is until the head is moved. It sinks as far as it has to, to get out from under a
// ribbon.
pub fn home_in(frame: Frame, ribbon: Ribbon?) -> Point {
  var home = frame.home()
  while not head_of(home).all(disc => is_off(ribbon, disc.grown(4))) { home.y += 4.0 }
  home
}

fn is_off(ribbon: Ribbon?, disc: Disc) -> Bool {
  ribbon is none or (ribbon is some(it) and it.solid.all(other => other.gap(disc) > 0.0))
}

// A head that fits nowhere stays at home.
pub fn Layout.settled_head(self, wanted: Point) -> Point {
  nearest(wanted, sheet_size, hub => @has_room_for_head(hub)) else @hub
}

// An object would rather turn a little than move far, and rather move far than be cramped. It's
// none if it fits nowhere at all. `turns` are the eighths of a turn that it may try.
pub fn Layout.settled(self, wanted: Prop, turns: [F64] = either_way) -> Prop? {
  claim if result is some(prop) { prop.kind == wanted.kind and keeps_off(prop, @ribbon) }

  searches = [(short_slide, coil_room), (sheet_size, coil_room), (sheet_size, tight_room)]
  for (distance, room) in searches {
    for eighths in turns {
      turned = Prop { ..wanted, turn: wanted.turn + eighths * tau / 8.0 }
      found =
        nearest(wanted.grip, distance, grip => @has_room_for(Prop { ..turned, grip }, room: room))
      if found is some(grip) { return Prop { ..turned, grip } }
    }
  }

  none
}

// Where an object that's dragged to `drop` ends up. It's none if nothing is clear that's nearer
// than where it came from. Only one that's in a tight place already is put in another.
pub fn Layout.dropped(self, prop: Prop, drop: Point) -> Prop? {
  claim if result is some(moved) {
    identical(moved, Prop { ..prop, grip: moved.grip })
      and apart(moved.grip, drop) < apart(prop.grip, drop)
  }

  (aim, away) = (Spot.near(drop).point(), prop.grip.distance(drop))
  rooms: List<F64> = if @has_room_for(prop) { [coil_room] } else { [coil_room, tight_room] }
  for room in rooms {
    var found = nearest(aim, away + ring_spacing, grip => @is_nearer_place(prop, grip, drop, room))
    if found is none and away <= nudge {
      found = nearest_of_all(aim, nudge, grip => @is_nearer_place(prop, grip, drop, room))
    }

    if found is some(grip) { return Prop { ..prop, grip } }
  }

  none
}

fn Layout.is_nearer_place(self, prop: Prop, grip: Point, drop: Point, room: F64) -> Bool {
  claim if result { apart(grip, drop) < apart(prop.grip, drop) }

  grip.distance(drop) < prop.grip.distance(drop)
    and @has_room_for(Prop { ..prop, grip }, room: room)
}

fn prop_of(item: Item, is_flipped: Bool) -> Prop {
  Prop { kind: item.kind, grip: item.spot.point(), turn: F64(item.turn).to_radians(), is_flipped }
}

// The parts of the name and the motto that no arm may cover.
pub fn Layout.protected(self) -> List<Area> {
  protected_parts(@letters) + protected_parts(@ribbon?.letters else [])
}

fn protected_parts(letters: [Letter]) -> List<Area> {
  letters.flat_map(letter => [letter.middle] + letter.telling_parts)
}

// Discs that cover the letters, the objects and the ribbon.
pub fn Layout.solids(self) -> List<Disc> {
  @letters.flat_map(letter => letter.solid)
    + @props.flat_map(prop => prop.solid())
    + (@ribbon?.solid else [])
}

// Searches outward in rings. The spots are whole numbers, so that one can be saved as it is.
fn nearest(wanted: Point, farthest: F64, is_clear: fn(Point) -> Bool) -> Point? {
  claim if result is some(spot) { is_clear(spot) }

  for ring in 0..=(farthest / ring_spacing).to_int_clamped(0, 100) {
    count = max(1, 4 * ring)
    for step in 0..count {
      exact = wanted + toward(tau * F64(step) / F64(count)) * (ring_spacing * F64(ring))
      spot = point(exact.x.round(), exact.y.round())
      if sheet.has(spot) and is_clear(spot) { return spot }
    }
  }

  none
}

// Searches outward in squares, through every whole spot. That's some two hundred times as many as
// the rings have.
fn nearest_of_all(wanted: Point, farthest: F64, is_clear: fn(Point) -> Bool) -> Point? {
  claim if result is some(spot) { is_clear(spot) }

  var best: Point? = none, limit = farthest
  for half in 0..=farthest.to_int_clamped(0, 1000) {
    if F64(half) > limit { break }
    for along in -half..=half {
      step = point(F64(along), F64(half))
      for spot in [wanted + step, wanted - step, wanted + step.right(), wanted - step.right()] {
        if spot.distance(wanted) <= limit and sheet.has(spot) and is_clear(spot) {
          best = spot
          limit = spot.distance(wanted)
        }
      }
    }
  }

  best
}

fn Layout.is_open_water(self, disc: Disc) -> Bool {
  @name_rule.allows_water(@letters, disc)
    and depth_in(@outline, disc.center) > disc.radius
    and is_off(@ribbon, disc)
}

pub fn Layout.has_room_for_head(self, hub: Point) -> Bool {
  depth_in(@outline, hub) > least_hub_depth
    and @is_open_water(web_of(hub).grown(turning_room))
    and head_of(hub, is_flipped: @is_flipped).all(disc => @is_open_water(disc.grown(4)))
    and @allows_head_ink(hub)
}

fn Layout.allows_head_ink(self, hub: Point) -> Bool {
  @name_rule.allows_ink(@letters, () => head_ink(hub, @is_flipped))
}

// Whether an object is clear of everything else, apart from itself, and has `room` round its grip.
pub fn Layout.has_room_for(self, prop: Prop, room: F64 = coil_room) -> Bool {
  claim if result { keeps_off(prop, @ribbon) }

  coil = Disc { center: prop.grip, radius: room }
  if web_of(@hub).gap(coil) < turning_room or not @is_open_water(coil) { return false }

  var taken = head_of(@hub, is_flipped: @is_flipped) + [web_of(@hub).grown(40)]
  for other in @props {
    if other.kind != prop.kind and other.grip.distance(prop.grip) < 2.0 * object_radius {
      taken.append([Disc { center: other.grip, radius: room }] + other.solid())
    }
  }

  if taken.any(other => other.gap(coil) < 0.0) or @crowds_later_objects(prop.kind, coil) {
    return false
  }

  solid = prop.solid()
  solid.all(disc => taken.all(other => other.gap(disc) > object_gap))
    and @name_rule.allows_object(@letters, prop.grip, solid)
    and solid.all(disc => depth_in(@outline, disc.center) > disc.radius + 6.0)
    and solid.all(disc => is_off(@ribbon, disc.grown(object_spill)))
    and @name_rule.allows_ink(@letters, () => prop.ink())
}

// The objects that come after one are laid out round it, so they'd move if its coil came this near.
fn Layout.crowds_later_objects(self, kind: Kind, coil: Disc) -> Bool {
  at = @props.find_where(prop => prop.kind == kind) else return false
  @props[at + 1..].any(later => later.solid().any(disc => coil.gap(disc) <= object_gap))
}
