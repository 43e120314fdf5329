import ./design { Spot }
import ./geometry { point }
import ./paths { depth_in }
import ./samples {
  any_scene, any_with_a_motto, five_objects_by_buttons, five_objects_some_cramped, overfull,
  pressing,
}

fn with_key_at(x: Int, y: Int) -> Scene {
  Scene { frame: :plate, items: [Item { kind: :key, spot: Spot { x, y } }] }
}

test "an object in clear water stays where it was put" {
  expect lay_out(with_key_at(230, 260)).props[0].grip == point(230, 260)
}

test "an object that's outside the frame slides just inside it" {
  grip = lay_out(with_key_at(20, 260)).props[0].grip
  expect 170.0 < grip.x < 185.0 and grip.y.is_near(260.0, 25.0)
}

test "an object that's too tall for the water under the name lies down there" {
  key = lay_out(with_key_at(500, 870)).props[0]
  expect key.grip.distance(point(500, 870)) < 30.0 and key.turn != 0.0
}

test "five objects that are dropped in one place end up apart, and off the name and the head" {
  frame = Frame.all[each(0..6)]
  spot = each(Spot { x: 500, y: 700 }, Spot { x: 500, y: 300 }, Spot { x: 0, y: 1000 })
  kinds: List<Kind> = [:key, :anchor, :bottle, :rose, :trident]
  items = kinds.map(kind => Item { kind, spot })
  layout = lay_out(Scene { frame, items })
  for at, prop in layout.props {
    taken = layout.props[..at].flat_map(other => other.solid())
      + layout.letters.flat_map(letter => letter.solid)
      + head_of(layout.hub)
    for disc in prop.solid() {
      expect taken.all(other => other.gap(disc) > 0.0)
      expect depth_in(layout.outline, disc.center) > disc.radius
    }
  }
}

test "the head can't be left on the name or outside the frame" (frame: Frame, head: Spot) {
  layout = lay_out(Scene { frame, head, items: [] })
  for disc in head_of(layout.hub) + [web_of(layout.hub)] {
    expect layout.letters.all(letter => letter.bounds.distance(disc.center) > disc.radius)
    expect depth_in(layout.outline, disc.center) > disc.radius
  }
}

test "at home, the head is inside the frame and off the name" {
  (frame, name) = (each(Frame.all), each("", "I", "Nemo", "WWW", "Bartholomew!"))
  layout = lay_out(Scene { frame, name, items: [] })
  expect layout.hub == point(500, frame.head_y)
  for disc in head_of(layout.hub) + [web_of(layout.hub)] {
    expect layout.letters.all(letter => letter.solid.all(stroke => stroke.gap(disc) > 0.0))
    expect depth_in(layout.outline, disc.center) > disc.radius
  }
}

test "a flip puts the head and the objects as far from the right as they were from the left" {
  layout = lay_out(Scene { name: "", is_flipped: true })
  expect layout.props.map(prop => prop.grip) == [point(835, 470), point(175, 450)]
  moved = Scene { frame: :plate, name: "", items: [], head: Spot { x: 400, y: 400 } }
  expect lay_out(moved.flipped()).hub == point(600, 400)
}

test "a flipped key faces the other way, and leans the other way" {
  scene = Scene { items: [Item { kind: :key, spot: Spot { x: 200, y: 400 }, turn: 30 }] }
  (tooth, before, after) = (point(36, 52), lay_out(scene), lay_out(scene.flipped()))
  expect before.props[0].on_sheet(tooth).distance(point(205.2, 463)) < 0.1
  expect after.props[0].on_sheet(tooth).distance(point(794.8, 463)) < 0.1
}

test "with no lettering in the way, a flip mirrors all that's shown, even what has slid" {
  set_time_limit(2m)
  scene = Scene { ..any_scene(each(0..100)), name: "", was_arranged_flipped: each(false, true) }
  (before, after) = (lay_out(scene), lay_out(scene.flipped()))
  expect after.hub == point(1000.0 - before.hub.x, before.hub.y)
  expect after.props == before.props.map(prop => prop.mirrored())
}

test "a flip leaves the name, the ribbon and the frame as they are" {
  set_time_limit(2m)
  scene = any_with_a_motto(each(0..20))
  (before, after) = (lay_out(scene), lay_out(scene.flipped()))
  is_same =
    (after.letters, after.ribbon, after.outline) == (before.letters, before.ribbon, before.outline)
  expect is_same
}

test "an object that's left off stays off at a flip, and the others are mirrored" {
  set_time_limit(2m)
  (before, after) = (lay_out(overfull), lay_out(overfull.flipped()))
  expect after.left_off.map(prop => prop.kind) == [:anchor]
  expect after.props == before.props.map(prop => prop.mirrored())
}

test "a rose, a dagger and a trident keep their mirrored angles at a flip, and stay near" {
  set_time_limit(2m)
  (scene, degrees, mirror) = each(
    (pressing([:dagger, :quill, :rose], Scene {}), -15.0, point(326, 518)),
    (pressing([:bottle, :quill, :dagger], Scene { frame: :oval }), -17.0, point(320, 530)),
    (pressing([:dagger, :bottle, :trident], Scene { name: "Émile" }), -17.0, point(320, 535)),
  )

  last = lay_out(scene.flipped()).props[4]
  expect last.turn.to_degrees().is_near(degrees, 1e-9) and last.grip.distance(mirror) <= 120.0
  expect lay_out(scene.flipped().flipped()).props == lay_out(scene).props
}

// Whether any whole spot within 120 units would take the object as it stands, even cramped.
pub fn fits_nearby(layout: Layout, prop: Prop) -> Bool {
  steps = List.filled_by(241 * 241, at => point(F64(at % 241 - 120), F64(at / 241 - 120)))
  steps.any(step => {
    step.length() <= 120.0
      and has_room_for(layout, Prop { ..prop, grip: prop.grip + step }, room: 20)
  })
}

test "a flip turns an object, or slides it over 120 units, only if no place that near will take it" {
  set_time_limit(5m)
  number = each(0..180)
  scene = if number < 150 {
    five_objects_by_buttons(number)
  } else {
    five_objects_some_cramped(number)
  }

  arranged = Scene { ..scene, is_flipped: scene.was_arranged_flipped }
  after = lay_out(arranged.flipped())
  for prop in lay_out(arranged).props {
    mirror = prop.mirrored()
    matches = after.props.any(it => {
      it.kind == prop.kind and it.turn == mirror.turn and it.grip.distance(mirror.grip) <= 120.0
    })

    expect matches or not fits_nearby(after, mirror)
  }
}

test "with no lettering, an object that was saved as cramped is mirrored exactly" {
  items: List<Item> = [Item { kind: :key, spot: Spot { x: 160, y: 500 } }]
  scene = Scene { frame: :plate, name: "", items, cramped: [:key] }
  expect lay_out(Scene { ..scene, cramped: [] }).props[0].grip != point(160, 500)
  expect [scene, scene.flipped()].map(it => lay_out(it).props[0].grip)
    == [point(160, 500), point(840, 500)]
}
