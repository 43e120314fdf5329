import random
import ./frames { Frame }
import ./geometry { toward, wrapped }
import ./layout { fits_nearby }
import ./octopus { Octopus }
import ./samples {
  any_flipped, any_scene, any_with_a_motto, five_objects_anywhere, five_objects_some_cramped,
  overfull, pressing,
}

// An object as it's shown. Its angle is clockwise, from 0 to 359.
data Pose { kind: Kind, grip: Point, degrees: Int }

fn pose(kind: Kind, x: F64, y: F64, degrees: Int) -> Pose {
  Pose { kind, grip: point(x, y), degrees }
}

fn poses_in(layout: Layout) -> List<Pose> {
  layout.props.map(prop => {
    // Every angle is whole, so the rounding hides nothing.
    degrees = prop.turn.to_degrees()
    expect degrees.is_near(degrees.round(), 1e-9)
    Pose {
      kind: prop.kind,
      grip: prop.grip,
      degrees: degrees.round().to_int_clamped().floor_mod(360),
    }
  })
}

fn pose_of(kind: Kind, scene: Scene) -> Pose {
  poses_in(lay_out(scene)).first_where(it => it.kind == kind) else panic("the object isn't shown")
}

// How far an object has turned clockwise, from -180 to 179 degrees.
fn turned_by(kind: Kind, before: Scene, after: Scene) -> Int {
  (pose_of(kind, after).degrees - pose_of(kind, before).degrees + 180).floor_mod(360) - 180
}

// The head and the other objects are just as they were, in the same order and facing the same way.
fn expect_the_rest_stay(kind: Kind, before: Scene, after: Scene) {
  (was, now) = (lay_out(before), lay_out(after))
  expect now.hub == was.hub and after.is_flipped == before.is_flipped
  expect poses_in(now).filter(it => it.kind != kind) == poses_in(was).filter(it => it.kind != kind)
}

const arrows = [point(1, 0), point(-1, 0), point(0, 1), point(0, -1)]

// Adding an object.

test "objects that are added one by one are all taken hold of, in any frame" {
  var scene = Scene { frame: Frame.all[each(0..6)], items: [] }
  for kind in Kind.all[2..7] { scene = with_added(scene, kind) }
  expect Octopus(scene).holds.count(hold => hold is :held(_)) == 5
}

test "there's never a sixth object, or two of a kind" {
  var scene = Scene { items: [] }
  for kind in [Kind.rose, :rose, :key, :anchor, :quill, :bottle, :dagger] {
    scene = with_added(scene, kind)
  }

  expect scene.items.map(item => item.kind) == [:rose, :key, :anchor, :quill, :bottle]
}

test "an object can be added where there's no room for it, and taken away again" {
  set_time_limit(3m)
  four = without(overfull, :anchor)
  five = with_added(four, :anchor)
  expect four.items.size == 4 and five.items[..4] == four.items and five.has(:anchor)
}

test "an object that's added to a flipped design faces its way, where the mirror would have it" {
  scene = Scene { name: "" }
  (plain, flipped) = (with_added(scene, :quill), with_added(scene.flipped(), :quill))
  (expected, quill) = (lay_out(plain).props[2].mirrored(), lay_out(flipped).props[2])
  expect quill.grip == expected.grip and quill.is_flipped
  expect wrapped(quill.turn - expected.turn).abs() < 1e-9
}

// Changing one object leaves the rest alone.

data Change { kind: Kind, before: Scene, after: Scene }

// Each object in turn is dropped on each other one, removed, put back, turned and stepped.
fn every_change_to(scene: Scene) -> List<Change> {
  props = lay_out(scene).props
  props.flat_map(prop => {
    (kind, piece) = (prop.kind, Piece.object(prop.kind))
    (others, removed) = (props.filter(it => it.kind != kind), without(scene, kind))
    changed = others.map(other => with_moved(scene, piece, other.grip - prop.grip))
      + [removed, with_added(removed, kind), with_turned(scene, kind, 20.0)]
      + [with_stepped(scene, piece, point(20, 0))]
    changed.map(after => Change { kind, before: scene, after })
  })
}

// Six changes in a row to a cramped scene, with a flip now and then between them.
fn run_of_changes(number: Int) -> List<Change> {
  var rng = random.new(number), scene = five_objects_some_cramped(number), changes = List<Change>()
  for _ in 0..6 {
    if rng.chance(0.2) { scene = scene.flipped() }
    kind = Kind.all[rng.below(Kind.all.size)]
    way = arrows[rng.below(4)]
    next = match rng.below(4) {
      _ if not scene.has(kind) => with_added(scene, kind)
      0 => without(scene, kind)
      1 => with_turned(scene, kind, 20.0 * (way.x + way.y))
      2 => with_stepped(scene, :object(kind), way * 20.0)
      else => with_moved(scene, :object(kind), way * F64(rng.below(400)))
    }

    changes.push(Change { kind, before: scene, after: next })
    scene = next
  }

  changes
}

test "whatever is done to one object, the others stay where they were" {
  set_time_limit(10m)
  changes = if each(true, false) {
    every_change_to(
      each(
        List.filled_by(40, any_scene)
          + List.filled_by(12, any_with_a_motto)
          + List.filled_by(30, any_flipped)
      )
    )
  } else {
    run_of_changes(each(0..30))
  }

  for change in changes {
    expect_the_rest_stay(change.kind, change.before, change.after)
  }
}

test "a key that's dropped beside the anchor doesn't push it aside" {
  scene = with_moved(Scene {}, :object(:key), point(600, -20))
  expect lay_out(scene).props[1].grip == point(825, 450)
}

test "turning the trident leaves the quill, the candle, the key and the anchor alone" {
  set_time_limit(2m)
  oval = Scene { frame: :oval, motto: "Ex Libris", motto_place: :foot }
  scene = pressing([:trident, :quill, :candle], oval)
  turned = with_turned(scene, :trident, 20.0)
  expect pose_of(:trident, scene).degrees == 35 and 55 <= pose_of(:trident, turned).degrees <= 145
  expect poses_in(lay_out(turned)).filter(it => it.kind != :trident) == [
    pose(:key, 177, 470, 350),
    pose(:anchor, 813, 450, 15),
    pose(:quill, 682, 201, 326),
    pose(:candle, 257, 324, 350),
  ]
}

test "an arrow key on a flipped anchor leaves the trident, and all the rest, alone" {
  set_time_limit(2m)
  scene = pressing([:dagger, :quill, :trident], Scene {
    name: "Margaret Thompson",
    frame: :shield,
    motto: "Ex Libris",
    motto_place: :foot,
  }).flipped()

  stepped = with_stepped(scene, :object(:anchor), point(0, -20))
  expect pose_of(:trident, stepped) == pose(:trident, 181, 269, 343)
  expect_the_rest_stay(:anchor, scene, stepped)
  expect turned_by(:anchor, scene, stepped) == 0
}

test "an object that's left off keeps its spot, whatever is done to the rest" {
  set_time_limit(3m)
  expect lay_out(overfull).left_off.map(prop => prop.kind) == [:anchor]
  next = match each(0..4) {
    0 => with_moved(overfull, :object(:key), point(0, -30))
    1 => with_moved(overfull, :head, point(10, 10))
    2 => with_turned(overfull, :rose, 20.0)
    else => without(overfull, :dagger)
  }

  expect next.items.last() == overfull.items[4]
}

// Turning.

// Of the scenes below, only this cramped one has an object that comes to have no room to turn.
const stuck_anchor = 9

// Whether the object would fit nearby at any of the angles that a press tries.
fn has_room_to_turn(layout: Layout, prop: Prop, way: Int) -> Bool {
  [20, 65, 110].any(degrees => {
    fits_nearby(layout, Prop { ..prop, turn: prop.turn + F64(way * degrees).to_radians() })
  })
}

test "wherever an object lies, each press turns it 20 to 110 degrees its way, if there's room" {
  set_time_limit(10m)
  start = if each(true, false) {
    each(List.filled_by(40, any_scene) + List.filled_by(15, any_flipped))
  } else {
    five_objects_some_cramped(each(0..16))
  }

  way = each(-1, 1)
  for at, first in poses_in(lay_out(start)) {
    var scene = copy start, degrees = first.degrees
    for _ in 0..3 {
      next = with_turned(scene, first.kind, 20.0 * F64(way))
      layout = lay_out(next)
      if next == scene {
        expect start == five_objects_some_cramped(stuck_anchor) and first.kind == :anchor
        expect not has_room_to_turn(layout, layout.props[at], way)
        break
      }

      now = poses_in(layout)[at]
      expect now.kind == first.kind and 20 <= (way * (now.degrees - degrees)).floor_mod(360) <= 110
      scene = next
      degrees = now.degrees
    }
  }
}

test "turning an object goes round through zero" {
  scene = with_turned(with_turned(Scene {}, :key, 30.0), :anchor, -20.0)
  expect scene.items.map(item => Int(item.turn)) == [20, 355]
}

test "a key that's wedged under the name turns right when it's asked to" {
  items: List<Item> = [Item { kind: :key, spot: Spot { x: 500, y: 858 }, turn: 130 }]
  expect lay_out(with_turned(Scene { items }, :key, 20.0)).props[0].turn.to_degrees() > 149.0
}

test "each of six presses turns a wedged rose right, and leaves the other four" {
  set_time_limit(2m)
  var scene = pressing([:candle, :dagger, :rose], Scene { name: "Margaret Thompson", frame: :oval })
  expect pose_of(:rose, scene).degrees == 281
  for _ in 0..6 {
    next = with_turned(scene, :rose, 20.0)
    expect 20 <= turned_by(:rose, scene, next) <= 110
    expect_the_rest_stay(:rose, scene, next)
    scene = next
  }
}

// A search found this. The only places for the turned anchor lie between a rough search's rings.
test "an object turns if it fits close by, however little room it has there" {
  set_time_limit(2m)
  scene = Scene {
    frame: :arch,
    name: "Nguyễn Thị Phương Thảo",
    motto: "Ex Libris",
    head: Spot { x: 400, y: 375 },
    items: [
      Item { kind: :key, spot: Spot { x: 177, y: 447 }, turn: 350 },
      Item { kind: :anchor, spot: Spot { x: 813, y: 450 }, turn: 15 },
      Item { kind: :quill, spot: Spot { x: 639, y: 300 }, turn: 35 },
      Item { kind: :rose, spot: Spot { x: 682, y: 416 }, turn: 56 },
      Item { kind: :bottle, spot: Spot { x: 671, y: 527 }, turn: 90 },
    ],
    cramped: [:bottle],
  }

  turned = with_turned(scene, :anchor, 20.0)
  expect turned_by(:anchor, scene, turned) == 20
  expect_the_rest_stay(:anchor, scene, turned)
}

test "an object that's left off comes into the picture at the angle that it's turned to" {
  set_time_limit(3m)
  (degrees, expected) = each((20.0, 20), (-20.0, 340))
  turned = with_turned(overfull, :anchor, degrees)
  expect pose_of(:anchor, turned).degrees == expected
  expect_the_rest_stay(:anchor, overfull, turned)
}

// Dragging.

// The drop may be off the sheet, and needn't be a whole spot.
test "no drag leaves an object farther from the drop than it began, and no drag or key turns it" {
  set_time_limit(5m)
  number = each(0..12)
  scene =
    each(five_objects_some_cramped(number), five_objects_anywhere(number), any_flipped(number))
  var rng = random.new(number)
  for prop in lay_out(scene).props {
    (kind, start) = (prop.kind, prop.grip)
    for far in [6.0, 10.0, 35.0, 150.0, 900.0] {
      drop = start + toward(7.0 * rng.float()) * far
      moved = with_moved(scene, :object(kind), drop - start)
      expect pose_of(kind, moved).grip.distance(drop) <= start.distance(drop)
      expect turned_by(kind, scene, moved) == 0
    }

    step = arrows[rng.below(4)] * 20.0
    expect turned_by(kind, scene, with_stepped(scene, :object(kind), step)) == 0
  }
}

test "a bottle or a candle that's nudged ends within the nudge, at the same angle" {
  set_time_limit(2m)
  (scene, kind, start, drop) = each(
    (
      pressing([:quill, :bottle, :rose], Scene { frame: :arch }),
      Kind.bottle,
      point(666, 165),
      point(666, 175),
    ),
    (pressing([:quill, :rose, :candle], Scene {}), Kind.candle, point(868, 603), point(878, 603)),
  )

  moved = with_moved(scene, :object(kind), drop - start)
  expect pose_of(kind, scene).grip == start and pose_of(kind, moved).grip.distance(drop) <= 10.0
  expect turned_by(kind, scene, moved) == 0
}

test "an object that's nudged stays put only if no spot nearer the drop is clear" {
  set_time_limit(5m)
  scene = five_objects_anywhere(each(0..12))
  layout = lay_out(scene)
  for prop in layout.props {
    for step in arrows.map(way => way * 10.0) {
      if pose_of(prop.kind, with_moved(scene, :object(prop.kind), step)).grip != prop.grip {
        continue
      }

      for at in 0..441 {
        off = point(F64(at % 21 - 10), F64(at / 21 - 10))
        expect off.length() >= 10.0
          or not has_room_for(layout, Prop { ..prop, grip: prop.grip + step + off })
      }
    }
  }
}

test "a drag with no clear water nearer than its start leaves the design as it was" {
  scene = Scene {
    frame: :plate,
    name: "",
    items: [Item { kind: :key, spot: Spot { x: 171, y: 500 } }],
  }

  expect with_moved(scene, :object(:key), point(each(-10.0, -25.0, -150.0, -900.0), 0)) == scene
  expect pose_of(:key, with_moved(scene, :object(:key), point(10, 0))).grip == point(181, 500)
}

test "a head that's dragged away can be dragged back to where it was" {
  set_time_limit(2m)
  scene = Scene { ..any_scene(each(0..16)), frame: each(Frame.all), items: [] }
  start = lay_out(scene).hub
  away = with_moved(scene, :head, point(-150, -40))
  expect lay_out(with_moved(away, :head, start - lay_out(away).hub)).hub == start
}

test "the head can be dragged back to the middle of the heart" {
  away = with_moved(Scene { frame: :heart }, :head, point(-100, 0))
  back = with_moved(away, :head, point(502, 410) - lay_out(away).hub)
  expect lay_out(back).hub == point(500, 408)
}

// The arrow keys.

fn headway(before: Scene, after: Scene, piece: Piece, way: Point) -> F64 {
  places = [before, after].filter_map(scene => place_of(lay_out(scene), piece))
  (places[1] - places[0]).dot(way)
}

test "an arrow key moves a piece its own way whenever a drag that way would, and never back" {
  set_time_limit(12m)
  scene = each(List.filled_by(30, any_scene) + List.filled_by(9, any_flipped))
  for piece in [Piece.head] + scene.items.map(item => Piece.object(item.kind)) {
    for way in arrows {
      stepped = with_stepped(scene, piece, way * 20.0)
      can_drag = [40.0, 100.0, 240.0, 1000.0].any(
        far => headway(scene, with_moved(scene, piece, way * far), piece, way) >= 20.0
      )
      expect headway(scene, stepped, piece, way) > 0.0 or (stepped == scene and not can_drag)
    }
  }
}

test "the down arrow doesn't turn the anchor" {
  scene = Scene { name: "Margaret Thompson", frame: :plate }
  expect pose_of(:anchor, with_stepped(scene, :object(:anchor), point(0, 20))).degrees == 15
}

// Arranging a flipped design.

test "what's moved or turned while it's flipped goes the way that it looks, and flips back" {
  dragged = with_moved(Scene { name: "", is_flipped: true }, :object(:key), point(-135, 230))
  stepped = with_stepped(dragged, :object(:key), point(20, 0))
  turned = with_turned(stepped, :key, 20.0)
  expect [dragged, stepped].map(it => lay_out(it).props[0].grip)
    == [point(700, 700), point(720, 700)]
  expect lay_out(turned).props[0].turn.to_degrees().is_near(30.0, 1e-9)

  back = lay_out(turned.flipped()).props
  expect back.map(prop => prop.grip) == [point(280, 700), point(825, 450)]
  expect back.all(prop => not prop.is_flipped)
  expect wrapped(back[0].turn).to_degrees().is_near(-30.0, 1e-9)
  expect wrapped(back[1].turn).to_degrees().is_near(15.0, 1e-9)
}

test "a flipped head goes where it's dragged" {
  scene = Scene {
    frame: :plate,
    name: "",
    items: [],
    head: Spot { x: 400, y: 400 },
    is_flipped: true,
  }

  moved = with_moved(scene, :head, point(30, 50))
  expect lay_out(moved).hub == point(630, 450) and lay_out(moved.flipped()).hub == point(370, 450)
}

// The mirror image of this spot is too near the ring of the Å.
test "an object that's dropped in clear water while it's flipped stays there" {
  scene = Scene { frame: :plate, name: "Åsalinda Lindqvist", items: Scene {}.items[..1] }
  drop = point(750, 465)
  expect not has_room_for(lay_out(scene), Prop { kind: :key, grip: drop.mirrored(), turn: -0.17 })
  moved = with_moved(scene.flipped(), :object(:key), drop - lay_out(scene.flipped()).props[0].grip)
  expect lay_out(moved).props[0].grip == drop
}
