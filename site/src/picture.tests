// The rules are proved of the beads and the weave. These tests check that the ink keeps to them.
import ./draw_frame { draw_frame }
import ./geometry { Area, Point, point, toward }
import ./inks { Ink, Tone, Water }
import ./paths { depth_in, resampled }
import ./sample_arms { arm_through }
import ./samples { any_scene, overfull, with_every_verdict }
import ./skin { skin_of }

// The tone that ends up on top at a spot. This is a slow, plain painter.
pub fn tone_at(marks: [Mark], spot: Point) -> Tone? {
  marks.last_where(mark => mark.lines.any(line => match mark.pen {
    some(width) => depth_in(line, spot).abs() < width / 2.0
    none => depth_in(line + [line[0]], spot) > 0.0
  }))?.tone
}

// The tone at a spot, unless an edge that shows is within `blur` of it and would mix two colors.
pub fn flat_tone_at(marks: [Mark], spot: Point, blur: F64) -> Tone? {
  for at, mark in reverse marks {
    from_edges = mark.lines.map(line => match mark.pen {
      some(width) => depth_in(line, spot).abs() - width / 2.0
      none => depth_in(line + [line[0]], spot)
    })

    if from_edges.any(distance => distance.abs() < blur) { return none }
    if tone_at(marks[at..at + 1], spot) is some(tone) { return tone }
  }

  :paper
}

// Leaves out the lines that can't ink an area, to save the plain painter time.
pub fn marks_near(marks: [Mark], area: Area) -> List<Mark> {
  marks.filter_map(mark => {
    spread = (mark.pen else 0.0) / 2.0
    wider = Area.enclosing(area.corners().flat_map(it => Area.around(it, spread, spread).corners()))
    lines = mark.lines.filter(line => Area.enclosing(line).overlaps(wider))
    if lines.is_empty() { none } else { Mark { tone: mark.tone, pen: mark.pen, lines } }
  })
}

// Everything that's painted after the name.
pub fn marks_over_name(picture: Picture, growth: F64 = 1.0) -> List<Mark> {
  marks = picture.marks(:vermilion, :waves, growth: growth)
  fill = draw_name(picture.octopus.layout.letters, :vermilion, :waves).last()
  name_end = marks.find_last_where(mark => mark == fill) else panic("no name")
  marks[name_end + 1..]
}

test "all the ink of a stretch lies within 5 units of its own beads, grown or growing" {
  set_time_limit(2m)
  picture = Picture.of(any_scene(each(212..224)))
  for stretch in picture.octopus.weave.behind + picture.octopus.weave.in_front {
    beads = picture.octopus.arms[stretch.arm].beads[stretch.from..stretch.to + 1]
    for growth in [0.3, 0.7, 1.0] {
      skin = picture.skins[stretch.arm].grown_to(growth)
      for mark in draw_stretch(skin, stretch.from, stretch.to) {
        room = 5.0 - (mark.pen else 0.0) / 2.0
        for spot in mark.lines.flat_map(line => line + resampled(line + [line[0]], 3.0)) {
          expect beads.any(bead => bead.center.distance(spot) <= bead.radius + room)
        }
      }
    }
  }
}

test "every stretch is painted, in the order of the weave and on its own side of the name" {
  picture = Picture.of(Scene { tangle: 100 })
  (weave, skins) = (picture.octopus.weave, picture.skins)
  expected = weave.behind.map(it => draw_stretch(skins[it.arm], it.from, it.to)[0])
    + draw_name(picture.octopus.layout.letters, :vermilion, :waves)
    + weave.in_front.map(it => draw_stretch(skins[it.arm], it.from, it.to)[0])
  is_same = picture.marks(:vermilion, :waves).filter(mark => expected.has(mark)) == expected
  expect is_same
}

test "every object is painted whole, whether or not it's held" {
  picture = Picture.of(with_every_verdict)
  expect picture.octopus.holds is [:too_far, :no_way_through, :held(_), :held(_)]
  marks = picture.marks(:vermilion, :waves)
  expect picture.octopus.layout.props.all(prop => draw_object(prop).all(mark => marks.has(mark)))
}

test "an object that's left off isn't painted" {
  set_time_limit(2m)
  picture = Picture.of(overfull)
  marks = picture.marks(:vermilion, :waves)
  anchor = draw_object(picture.octopus.layout.left_off[0]).filter(mark => not mark.lines.is_empty())
  expect not anchor.any(mark => marks.has(mark))
}

test "suckers are inked on the inside of a bend, and not on its outside or along a straight" {
  side = each(1.0, -1.0)
  center = point(300, 90.0 * side)
  bend = List.filled_by(21, step => center + toward(side * (F64(step) * 0.157 - 1.57)) * 90.0)
  arm = arm_through([point(0, 0)] + bend, radius: 20)

  // Nothing else on an arm is the color of the paper.
  suckers = draw_stretch(skin_of(arm), 0, arm.last())
    .filter(mark => mark.tone == :paper)
    .flat_map(mark => mark.lines.map(line => Area.enclosing(line).center()))
  expect suckers.size >= 20
  expect suckers.all(sucker => sucker.x > 230.0)
  expect suckers.all(sucker => sucker.x < 300.0 or sucker.distance(center) < 85.0)
}

test "where an arm loops over itself, the later pass is on top" {
  corners = [point(0, 100), point(200, 100), point(200, 0), point(100, 0), point(100, 200)]
  arm = arm_through(corners, radius: 20)
  marks = draw_stretch(skin_of(arm), 0, arm.last())

  // The outline of the downward pass runs through the crossing, and that of the first one doesn't.
  expect tone_at(marks, point(84, 100)) == :line and tone_at(marks, point(116, 100)) == :line
  expect tone_at(marks, point(100, 84)) == :skin and tone_at(marks, point(100, 116)) == :skin
}

// The sum of the differences in red, green and blue, from 0 to 765.
pub fn difference(a: Str, b: Str) -> Int {
  [1, 3, 5].sum(at => (channel(a, at) - channel(b, at)).abs())
}

fn channel(color: Str, at: Int) -> Int { color[at..at + 2].parse_digits(16) else panic("not hex") }

test "in every ink and water, the body of a letter stands out from its rim and from the water" {
  picture = Picture.of(Scene { name: "I", frame: :plate, items: [] })
  (ink, water) = (each(Ink.all), each(Water.all))
  (backdrop, marks) = (draw_frame(picture.octopus.layout.outline, water), picture.marks(ink, water))

  // The stem is 36 units wide. The lines of the waves are left out of the water.
  stem = point(500, 715)
  body = ink.color(tone_at(marks, stem) else panic("no letter"))
  rim = ink.color(tone_at(marks, stem + point(20, 0)) else panic("no rim"))
  sea = ink.color(tone_at(backdrop.filter(mark => mark.pen is none), stem) else panic("no water"))
  expect difference(body, rim) > 100 and difference(body, sea) > 100
  if ink == :black {
    expect (body, rim) is ("#000000", "#ffffff") | ("#ffffff", "#000000")
  }
}

test "Black has no color but black and white" (tone: Tone) {
  expect Ink.black.color(tone) is "#000000" | "#ffffff"
}
