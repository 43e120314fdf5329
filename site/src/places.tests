import ./geometry { Area, point }
import ./paths { circle, depth_in }

// The real frames are too roomy for these cases, so here is a round one of any size.
fn pond(radius: F64) -> Layout {
  Layout {
    outline: circle(point(500, 700), radius),
    letters: [],
    name_rule: :may_brush,
    hub: point(500, 300),
    props: [],
  }
}

test "an object is cramped if it has to be, and if it fits nowhere it's given no place" {
  set_time_limit(2m)
  key = Prop { kind: :key, grip: point(200, 650), turn: 0.3 }
  expect settled(pond(80), key) is none

  // This channel is wide enough for the key, and not for a coil round it.
  corners = Area.around(point(500, 700), 55, 200).corners()
  channel = Layout { ..pond(80), outline: corners + [corners[0]] }
  cramped = settled(channel, key) else panic("the key was left off")
  expect cramped.solid().all(disc => depth_in(channel.outline, disc.center) > disc.radius)
}

test "a head that fits nowhere goes home, and not to where it was dropped" {
  expect settled_head(pond(200), point(500, 720)) == point(500, 300)
  expect settled_head(pond(290), point(500, 720)) == point(500, 720)
}

test "a flip finds a place that lies between the rings, and turns an object only for want of one" {
  set_time_limit(2m)
  key = Prop { kind: :key, grip: point(500, 650), turn: 0 }

  // This slot has only a unit or two to spare each way.
  corners = Area { left: 486, top: 572, right: 581, bottom: 787 }.corners()
  slot = Layout { ..pond(80), outline: corners + [corners[0]] }
  expect roughly_nearest(key.grip, 120, grip => has_room_for(slot, Prop { ..key, grip }, room: 20))
    is none
  upright = slid_aside(slot, key, [], none) else panic("the key was left off")
  expect upright.turn == 0.0 and upright.grip.distance(key.grip) < 50.0

  level = Area.around(point(500, 700), 200, 65).corners()
  channel = Layout { ..pond(80), outline: level + [level[0]] }
  expect slid_aside(channel, key, [], none)?.turn == tau / 4.0
}
