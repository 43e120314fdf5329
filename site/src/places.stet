// Finds a place for the head or an object, where it can't stay as it was put.
import math { tau }
import ./clearance { coil_room, has_room_for, has_room_for_head, keeps_off, tight_room }
import ./design { Spot }
import ./geometry { Point, apart, sheet_size }
import ./holds { can_reach }
import ./layout { Layout }
import ./objects { Prop }
import ./search { nearest, nearest_of_all, ring_spacing }

const either_way = [0.0, 1.0, -1.0, 2.0]
const short_slide = 120.0

// The rings can miss the little water that a drag this short has, so then every spot is tried.
const nudge = 30.0

// A head that fits nowhere stays at home.
pub fn settled_head(layout: Layout, wanted: Point) -> Point {
  nearest(wanted, sheet_size, hub => has_room_for_head(layout, hub)) else layout.hub
}

// An object would rather turn a little than move far, and rather move far than be cramped. It's
// none if it fits nowhere at all. `turns` are the eighths of a turn that it may try.
pub fn settled(layout: Layout, wanted: Prop, turns: [F64] = either_way) -> Prop? {
  claim if result is some(prop) { prop.kind == wanted.kind and keeps_off(prop, layout.ribbon) }

  searches = [(short_slide, coil_room), (sheet_size, coil_room), (sheet_size, tight_room)]
  for (distance, room) in searches {
    for eighths in turns {
      turned = Prop { ..wanted, turn: wanted.turn + eighths * tau / 8.0 }
      found = nearest(
        wanted.grip,
        distance,
        grip => has_room_for(layout, Prop { ..turned, grip }, room: room),
      )
      if found is some(grip) { return Prop { ..turned, grip } }
    }
  }

  none
}

// Settles an object that a flip has left with no room. It keeps off the places of the `later` ones,
// so as not to push them aside, and within reach of its own arm's `root` if it can. The pair should
// match, so it would rather be cramped than turn or move far.
pub fn slid_aside(layout: Layout, wanted: Prop, later: [Prop], root: Point?) -> Prop? {
  claim if result is some(prop) { prop.kind == wanted.kind and keeps_off(prop, layout.ribbon) }

  crowded = Layout { ..layout, props: layout.props + [wanted] + later }
  for (arm_root, room) in [(root, coil_room), (none, coil_room), (none, tight_room)] {
    found = nearest(wanted.grip, short_slide, grip => {
      grip.distance(wanted.grip) <= short_slide
        and can_reach(arm_root else grip, grip)
        and has_room_for(crowded, Prop { ..wanted, grip }, room: room)
    })

    if found is some(grip) { return Prop { ..wanted, grip } }
  }

  // The last near place may lie between the rings, or be one that a later object has to leave.
  staying = later.filter(prop => has_room_for(layout, prop, room: tight_room))
  squeezed_in(Layout { ..layout, props: layout.props + [wanted] + staying }, wanted)
    else settled(crowded, wanted)
}

// The nearest place of all that takes an object at its own angle, however tightly. It's none if
// there isn't one within a short slide.
pub fn squeezed_in(layout: Layout, wanted: Prop) -> Prop? {
  claim if result is some(prop) { prop.kind == wanted.kind and keeps_off(prop, layout.ribbon) }

  grip = try nearest_of_all(wanted.grip, short_slide, grip => {
    has_room_for(layout, Prop { ..wanted, grip }, room: tight_room)
  })

  Prop { ..wanted, grip }
}

// Where an object that's dragged to `drop` ends up. It's none if nothing is clear that's nearer
// than where it came from. Only one that's in a tight place already is put in another.
pub fn dropped(layout: Layout, prop: Prop, drop: Point) -> Prop? {
  claim if result is some(moved) {
    identical(moved, Prop { ..prop, grip: moved.grip })
      and apart(moved.grip, drop) < apart(prop.grip, drop)
  }

  (aim, away) = (Spot.near(drop).point(), prop.grip.distance(drop))
  rooms: List<F64> = if has_room_for(layout, prop) { [coil_room] } else { [coil_room, tight_room] }
  for room in rooms {
    var found =
      nearest(aim, away + ring_spacing, grip => is_nearer_place(layout, prop, grip, drop, room))
    if found is none and away <= nudge {
      found = nearest_of_all(aim, nudge, grip => is_nearer_place(layout, prop, grip, drop, room))
    }

    if found is some(grip) { return Prop { ..prop, grip } }
  }

  none
}

fn is_nearer_place(layout: Layout, prop: Prop, grip: Point, drop: Point, room: F64) -> Bool {
  claim if result { apart(grip, drop) < apart(prop.grip, drop) }

  grip.distance(drop) < prop.grip.distance(drop)
    and has_room_for(layout, Prop { ..prop, grip }, room: room)
}
