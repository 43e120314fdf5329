// Says whether there's room for the head or an object at a given place in a layout.
import ./body { head_ink, head_of, web_of }
import ./geometry { Disc, Point, apart }
import ./layout { Layout }
import ./objects { Kind, Prop, object_gap, object_radius, object_spill }
import ./paths { depth_in }
import ./ribbon { Ribbon }

// The water that an arm needs round an object's grip, to coil there.
pub const coil_room = 60.0

// An object that has less than that is cramped, and this is the least that it makes do with.
pub const cramped_room = 20.0

// The water that the arms need round the web, to turn aside.
const turning_room = 72.0

// Any nearer to the frame than this, and the arms on that side are crushed together.
const least_hub_depth = 220.0

pub fn has_room_for_head(layout: Layout, hub: Point) -> Bool {
  depth_in(layout.outline, hub) > least_hub_depth
    and is_open_water(layout, web_of(hub).grown(turning_room))
    and head_of(hub, is_flipped: layout.is_flipped)
      .all(disc => is_open_water(layout, disc.grown(4)))
    and allows_head_ink(layout, hub)
}

pub fn allows_head_ink(layout: Layout, hub: Point) -> Bool {
  layout.name_rule.allows_ink(layout.letters, () => head_ink(hub, layout.is_flipped))
}

// Whether an object is clear of everything else, apart from itself, and has `room` round its grip.
pub fn has_room_for(layout: Layout, prop: Prop, room: F64 = coil_room) -> Bool {
  claim if result { keeps_off(prop, layout.ribbon) }

  coil = Disc { center: prop.grip, radius: room }
  if web_of(layout.hub).gap(coil) < turning_room or not is_open_water(layout, coil) { return false }

  var taken = head_of(layout.hub, is_flipped: layout.is_flipped) + [web_of(layout.hub).grown(40)]
  for other in layout.props {
    if other.kind != prop.kind and other.grip.distance(prop.grip) < 2.0 * object_radius {
      taken.append([Disc { center: other.grip, radius: room }] + other.solid())
    }
  }

  if taken.any(other => other.gap(coil) < 0.0) or crowds_later_objects(layout, prop.kind, coil) {
    return false
  }

  solid = prop.solid()
  layout.name_rule.allows_object(layout.letters, prop.grip, solid)
    and solid.all(disc => taken.all(other => other.gap(disc) > object_gap))
    and solid.all(disc => depth_in(layout.outline, disc.center) > disc.radius + 6.0)
    and solid.all(disc => is_off_ribbon(layout.ribbon, disc.grown(object_spill)))
    and layout.name_rule.allows_ink(layout.letters, () => prop.ink())
}

// The objects that come after one are laid out round it, so they'd move if its coil came this near.
fn crowds_later_objects(layout: Layout, kind: Kind, coil: Disc) -> Bool {
  at = layout.props.find_where(prop => prop.kind == kind) else return false
  layout.props[at + 1..].any(later => later.solid().any(disc => coil.gap(disc) <= object_gap))
}

fn is_open_water(layout: Layout, disc: Disc) -> Bool {
  layout.name_rule.allows_water(layout.letters, disc)
    and depth_in(layout.outline, disc.center) > disc.radius
    and is_off_ribbon(layout.ribbon, disc)
}

pub fn is_off_ribbon(ribbon: Ribbon?, disc: Disc) -> Bool {
  ribbon is none or (ribbon is some(it) and it.solid.all(other => other.gap(disc) > 0.0))
}

// The claim has its own measure and README.md's number, so a slip in the code can't change both.
pub spec fn keeps_off(prop: Prop, ribbon: Ribbon?) -> Bool {
  if ribbon is some(it) {
    every disc in prop.solid() {
      every other in it.solid {
        apart(other.center, disc.center) - other.radius - (disc.radius + 8.0) > 0.0
      }
    }
  }
}
