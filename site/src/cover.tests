// Checks that no ink lies on a protected part of a letter, counting fills and the pen's width.
import unicode
import ./design { Scene, Spot }
import ./draw_head { draw_head }
import ./draw_name { draw_name }
import ./draw_ribbon { draw_ribbon }
import ./frames { Frame }
import ./geometry { Area }
import ./layout { lay_out }
import ./lettering { Letter, twice_accented }
import ./marks { Mark, filled, stroked }
import ./paths { depth_in, path, resampled }
import ./picture { Picture, marks_near, marks_over_name, tone_at }
import ./samples { any_scene, any_with_a_motto, easily_misread_name }

// Either the ink's edge passes through the area, or the ink is over one of its corners.
fn is_inked(area: Area, marks: [Mark]) -> Bool {
  near = marks_near(marks, area)
  area.corners().any(corner => tone_at(near, corner) is not none)
    or near.any(mark => mark.lines.any(line => {
      edge = if mark.pen is none { line + [line[0]] } else { copy line }
      (line + resampled(edge, 0.25)).any(spot => area.distance(spot) <= (mark.pen else 0.0) / 2.0)
    }))
}

test "ink counts as on an area even when none of its own points are" {
  area = Area { left: 0, top: 0, right: 10, bottom: 10 }
  expect is_inked(area, [filled(:skin, path("O 5 5 50"))])
  expect is_inked(area, [stroked(:line, 1, path("M -20 5 L 30 5"))])
  expect is_inked(area, [stroked(:line, 7, path("M 5 13 L 5 40"))])
  expect not is_inked(area, [stroked(:line, 5, path("M 5 13 L 5 40 O 5 5 50"))])
}

fn boxes_of(letters: [Letter]) -> List<Area> {
  letters.map(letter => letter.middle) + letters.flat_map(letter => letter.telling_parts)
}

// Everything that's painted after the ribbon, or the name if there's no ribbon, apart from the
// name.
fn marks_over_lettering(picture: Picture, growth: F64) -> List<Mark> {
  layout = picture.octopus.layout
  ribbon = layout.ribbon else return marks_over_name(picture, growth: growth)
  marks = picture.marks(:vermilion, :waves, growth: growth)
  (motto, name) = (draw_ribbon(ribbon).last(), draw_name(layout.letters, :vermilion, :waves))
  ribbon_end = marks.find_last_where(mark => mark == motto) else panic("the motto isn't painted")
  marks[ribbon_end + 1..].filter(mark => not name.has(mark))
}

test "no fill or pen line lies on a protected part, whether the arms are grown or growing" {
  set_time_limit(10m)
  scene = each(
    List.filled_by(12, at => any_scene(100 + at))
      + List.filled_by(16, easily_misread_name)
      + List.filled_by(8, at => easily_misread_name(at).flipped())
      + List.filled_by(24, any_with_a_motto)
      + List.filled_by(10, at => any_with_a_motto(at).flipped())
  )

  picture = Picture.of(scene)
  layout = picture.octopus.layout
  expect (layout.ribbon is none) == (scene.motto == "")
  boxes = boxes_of(layout.letters + (layout.ribbon?.letters else []))
  for growth in [0.0, 0.2, 0.4, 0.6, 0.7, 0.8, 0.9, 1.0] {
    over = marks_over_lettering(picture, growth)
    expect boxes.filter(box => is_inked(box, over)) == []
  }
}

// The head is painted over the name, and may be placed by bounds that leave out the accents.
test "no fill or pen line of the head lies on a protected part, at home or dragged onto the name" {
  set_time_limit(3m)
  (frame, name) = (each(Frame.all), each("Å", "Nemo", "ǑŐǑ", "ÅÅÅÅÅ", "Ả", "ẢẢẢẢẢ", "Ư", "ƠƯƠ"))
  drops = [(500, 520), (330, 560), (250, 640), (500, 700), (640, 700), (500, 1000)]
  for head in [none] + drops.map(((x, y)) => some(Spot { x, y })) {
    layout = lay_out(Scene { name, frame, head, items: [] })
    marks = draw_head(layout.hub)
    expect boxes_of(layout.letters).filter(box => is_inked(box, marks)) == []
  }
}

test "a letter's two accents keep clear of the head and the frame" {
  set_time_limit(3m)
  frame = each(Frame.all)
  capitals = twice_accented().filter(typed => unicode.upper(typed) == typed)
  for name in capitals + ["ǺỄẴǺ", "ǺỄẴǺǺỄẴǺ"] {
    for head in [none, Spot { x: 500, y: 640 }, Spot { x: 380, y: 620 }] {
      layout = lay_out(Scene { name, frame, head, items: [] })
      marks = draw_head(layout.hub) + [stroked(:line, 5, [layout.outline])]
      expect boxes_of(layout.letters).filter(box => is_inked(box, marks)) == []
    }
  }
}

test "the highest and the lowest marks keep clear of the head and the frame, in a name of any length" {
  set_time_limit(3m)
  frame = each(Frame.all)
  highest = "\u{309} \u{309}\u{309} \u{30A}\u{30A} \u{31B} \u{31B}\u{31B} \u{31B}\u{30A}"
  lowest = "\u{323} \u{323}\u{323} \u{327}\u{327} \u{328}\u{328} \u{327}\u{328}"
  for letter in "{highest} {lowest}".words()
      .list()
      .flat_map(marks => ["I", "K", "O"].map(it => "{it}{marks}")) {
    for count in 1..=12 {
      layout = lay_out(Scene { name: letter.repeat(count), frame, items: [] })
      marks = draw_head(layout.hub) + [stroked(:line, 5, [layout.outline])]
      boxes = boxes_of(layout.letters)
      expect boxes.all(box => depth_in(layout.outline, box.center()) > 0.0)
      expect boxes.filter(box => is_inked(box, marks)) == []
    }
  }
}
