// The ways to rearrange a scene. Each starts from where things are shown, which isn't always where
// they were put, and leaves everything else standing there.
import ./clearance { has_room_for }
import ./design { Item, Scene, Spot, most_objects }
import ./geometry { Point, point, sheet_size }
import ./holds { can_reach }
import ./layout { Layout, home_in, lay_out }
import ./objects { Kind, Prop }
import ./places { dropped, settled, settled_after_turn, settled_head }

// Something on the sheet that can be moved.
pub type Piece = head | object(kind: Kind)

// Where a new object may go, measured from the hub.
const perches = [
  point(-265, -65), point(265, -30), point(-300, 150), point(300, 170), point(0, 480),
  point(-170, -200), point(200, -190),
]

// The drags that an arrow key tries, in steps. Each needs a layout of its own, so they double and
// don't count up. The last is longer than the sheet, for a piece that has the far side to reach.
const steps_to_drag = [1.0, 2.0, 4.0, 8.0, 16.0, 64.0]

pub fn without(scene: Scene, kind: Kind) -> Scene {
  layout = lay_out(scene)
  with_props(scene, layout, layout.every_prop().filter(prop => prop.kind != kind))
}

// Puts a new object within reach, and as far as it can from the others.
pub fn with_added(scene: Scene, kind: Kind) -> Scene {
  if scene.has(kind) or scene.items.size == most_objects { return scene }
  layout = lay_out(scene)
  wishes = perches.map(perch => {
    step = perch.faced(scene.is_flipped)
    Prop { kind, grip: layout.hub + step, turn: step.x / 1000.0, is_flipped: scene.is_flipped }
  })

  best = wishes.filter_map(wish => settled(layout, wish)).max_by(prop => elbow_room(layout, prop))
  var added = with_props(scene, layout, layout.props + [best else wishes[0]] + layout.left_off)

  // Nobody has seen it yet, so it may still look for more room.
  added.cramped.retain(other => other != kind)
  added
}

fn elbow_room(layout: Layout, prop: Prop) -> Int {
  if not can_reach(layout.hub, prop.grip) { return 0 }
  (layout.props.map(other => other.grip.distance(prop.grip)).min() else 1.0).to_int_clamped()
}

// Changes one object, unless it would then fit nowhere, and leaves the others where they are.
fn with_changed(scene: Scene, layout: Layout, kind: Kind, change: fn(Prop) -> Prop?) -> Scene {
  var props = layout.every_prop()
  at = props.find_where(prop => prop.kind == kind) else return scene
  props[at] = change(props[at]) else return scene
  with_props(scene, layout, props)
}

// An object that doesn't fit at its new angle may turn farther, but never back.
pub fn with_turned(scene: Scene, kind: Kind, degrees: F64) -> Scene {
  layout = lay_out(scene)
  with_changed(scene, layout, kind, prop => settled_after_turn(layout, prop, degrees))
}

pub fn place_of(layout: Layout, piece: Piece) -> Point? {
  match piece {
    :head => layout.hub
    :object(kind) => layout.props.first_where(prop => prop.kind == kind)?.grip
  }
}

// Moves a piece, which then slides to the nearest clear water, or stays if that's where it was.
// Objects make way for the head.
pub fn with_moved(scene: Scene, piece: Piece, step: Point) -> Scene {
  layout = lay_out(scene)
  if piece is :object(kind) {
    return with_changed(scene, layout, kind, prop => dropped(layout, prop, prop.grip + step))
  }

  // The head may always go home, even where that has less room than it needs anywhere else.
  wanted = Spot.near(layout.hub + step)
  drop = wanted.point()
  home = home_in(scene.frame, layout.ribbon)
  is_home_nearest = drop.distance(home) < drop.distance(settled_head(layout, drop))
  Scene {
    ..with_props(scene, layout, layout.every_prop()),
    head: if is_home_nearest { none } else { wanted },
  }
}

// Moves a piece one step, or as many as it takes to get past whatever is in the way. An object
// keeps in line if it can. Otherwise the piece is dragged ever farther, until it gains half a step.
pub fn with_stepped(scene: Scene, piece: Piece, step: Point) -> Scene {
  layout = lay_out(scene)
  start = place_of(layout, piece) else return scene

  // A key's step crosses the sheet in 50. The limit only keeps a tiny step from taking long.
  steps_across_sheet = (sheet_size / step.length()).to_int_clamped(1, 100)
  for prop in layout.props.filter(prop => piece == :object(prop.kind)) {
    for count in 1..=steps_across_sheet {
      drag = step * F64(count)
      if has_room_for(layout, Prop { ..prop, grip: start + drag }) {
        return with_moved(scene, piece, drag)
      }
    }
  }

  for count in steps_to_drag {
    moved = with_moved(scene, piece, step * count)
    end = place_of(lay_out(moved), piece) else panic("a piece was lost")
    if (end - start).dot(step) >= step.dot(step) / 2.0 { return moved }
  }

  scene
}

// The spots are saved as they look now, so the head's is too if there's been a flip since it was
// put.
fn with_props(scene: Scene, layout: Layout, props: [Prop]) -> Scene {
  items = props.map(prop => Item {
    kind: prop.kind,
    spot: Spot.near(prop.grip),
    turn: prop.turn.to_degrees().round().to_int_clamped().floor_mod(360),
  })

  head = if scene.is_flipped == scene.was_arranged_flipped or scene.head is none {
    scene.head
  } else {
    layout.chosen_hub().map(hub => Spot.near(hub))
  }

  cramped = layout.cramped_among(items)
  Scene { ..scene, items, cramped, head, was_arranged_flipped: scene.is_flipped }
}
