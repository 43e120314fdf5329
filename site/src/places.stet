// Finds a place for the head or an object. An object always goes down a ladder of searches, and
// takes the first place that one finds. The ladder depends on why it needs a place:
//
// - `settled`: it was put where it doesn't fit. It may turn either way, and go anywhere.
// - `settled_after_turn`: a button has turned it. It may only turn farther, and go anywhere.
// - `slid_aside`: a flip has left it no room. It keeps its angle and stays near, if it can.
// - `dropped`: it has been dragged. It keeps its angle, and only goes nearer the drop.
import math { tau }
import ./clearance { coil_room, cramped_room, has_room_for, has_room_for_head, keeps_off }
import ./design { Spot }
import ./geometry { Point, apart, sheet_size }
import ./holds { can_reach }
import ./layout { Layout }
import ./objects { Prop }
import ./search { Search, ring_spacing, roughly_nearest }

const short_slide = 120.0

// A rough search can miss the little water that a drag this short has.
const nudge = 30.0

// One search of a ladder, and the room that it asks for round the object's grip.
data Rung { search: Search, within: F64, room: F64 }

const clear_nearby = Rung { search: :rough, within: short_slide, room: coil_room }
const clear_anywhere = Rung { search: :rough, within: sheet_size, room: coil_room }
const cramped_nearby = Rung { search: :rough, within: short_slide, room: cramped_room }
const cramped_anywhere = Rung { search: :rough, within: sheet_size, room: cramped_room }
const any_pocket_nearby = Rung { search: :exact, within: short_slide, room: cramped_room }

// An object would rather turn a little than move far, and rather move far than be cramped.
const settling: List<Rung> = [clear_nearby, clear_anywhere, cramped_anywhere]

// A head that fits nowhere stays at home.
pub fn settled_head(layout: Layout, wanted: Point) -> Point {
  roughly_nearest(wanted, sheet_size, hub => has_room_for_head(layout, hub)) else layout.hub
}

// Saved designs are laid out by this, so another rung or angle would change their pictures.
pub fn settled(layout: Layout, wanted: Prop) -> Prop? {
  claim if result is some(prop) { prop.kind == wanted.kind and keeps_off(prop, layout.ribbon) }

  first_place_turning(layout, wanted, settling, [0.0, 1.0, -1.0, 2.0])
}

// A button that does nothing looks broken, so this tries every spot nearby before it gives up.
pub fn settled_after_turn(layout: Layout, prop: Prop, degrees: F64) -> Prop? {
  wanted = Prop { ..prop, turn: prop.turn + degrees.to_radians() }
  onward = [0.0, 1.0, 2.0].map(eighths => eighths * degrees.sign())
  first_place_turning(layout, wanted, settling + [any_pocket_nearby], onward)
}

// The pair should match, so it would rather be cramped than turn or move far. It keeps off the
// places of the `later` objects, so as not to push them aside, and within reach of its own arm's
// `root` if it can.
pub fn slid_aside(layout: Layout, wanted: Prop, later: [Prop], root: Point?) -> Prop? {
  claim if result is some(prop) { prop.kind == wanted.kind and keeps_off(prop, layout.ribbon) }

  with_later = Layout { ..layout, props: layout.props + [wanted] + later }
  in_reach = first_place(with_later, wanted, [clear_nearby], grip => {
    grip.distance(wanted.grip) <= short_slide and can_reach(root else grip, grip)
  })

  near = in_reach else first_place(with_later, wanted, [clear_nearby, cramped_nearby], grip => {
    grip.distance(wanted.grip) <= short_slide
  })

  if near is not none { return near }

  // The last near place may be one that a later object has to leave.
  staying = later.filter(prop => has_room_for(layout, prop, room: cramped_room))
  with_staying = Layout { ..layout, props: layout.props + [wanted] + staying }
  first_place(with_staying, wanted, [any_pocket_nearby], _ => true) else settled(with_later, wanted)
}

// It's none if nothing is clear that's nearer `drop` than where the object came from. Only one
// that's cramped already may end up cramped.
pub fn dropped(layout: Layout, prop: Prop, drop: Point) -> Prop? {
  claim if result is some(moved) {
    identical(moved, Prop { ..prop, grip: moved.grip })
      and apart(moved.grip, drop) < apart(prop.grip, drop)
  }

  away = prop.grip.distance(drop)
  var ladder = rungs_for_drag(away, coil_room)
  if not has_room_for(layout, prop) { ladder.append(rungs_for_drag(away, cramped_room)) }
  wanted = Prop { ..prop, grip: Spot.near(drop).point() }
  first_place(layout, wanted, ladder, grip => grip.distance(drop) < away)
}

fn rungs_for_drag(length: F64, room: F64) -> List<Rung> {
  rough = Rung { search: :rough, within: length + ring_spacing, room }
  if length <= nudge { [rough, Rung { search: :exact, within: nudge, room }] } else { [rough] }
}

// The first place down the ladder that has room for the object at its own angle, and is allowed.
fn first_place(
  layout: Layout,
  wanted: Prop,
  ladder: [Rung],
  is_allowed: fn(Point) -> Bool,
) -> Prop? {
  claim if result is some(prop) {
    identical(prop, Prop { ..wanted, grip: prop.grip })
      and is_allowed(prop.grip)
      and keeps_off(prop, layout.ribbon)
  }

  for rung in ladder {
    found = rung.search.nearest(wanted.grip, rung.within, grip => {
      is_allowed(grip) and has_room_for(layout, Prop { ..wanted, grip }, room: rung.room)
    })

    if found is some(grip) { return Prop { ..wanted, grip } }
  }

  none
}

// The same, but on each rung the object tries each of these further turns, in eighths of a circle.
fn first_place_turning(layout: Layout, wanted: Prop, ladder: [Rung], turns: [F64]) -> Prop? {
  claim if result is some(prop) { prop.kind == wanted.kind and keeps_off(prop, layout.ribbon) }

  for rung in ladder {
    for eighths in turns {
      tilted = Prop { ..wanted, turn: wanted.turn + eighths * tau / 8.0 }
      if first_place(layout, tilted, [rung], _ => true) is some(prop) { return prop }
    }
  }

  none
}
