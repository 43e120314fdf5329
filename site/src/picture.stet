// Stacks up the drawings of a whole design, in the order that the weave gives.
import ./design { Scene }
import ./draw_arm { arm_rim, draw_stretch }
import ./draw_head { draw_head, head_rim }
import ./draw_name { draw_name }
import ./draw_object { draw_object, object_rim }
import ./draw_ribbon { draw_ribbon, ribbon_rim }
import ./inks { Ink, Water }
import ./marks { Mark }
import ./octopus { Octopus }
import ./skin { Skin, skins_of }
import ./weave { Stretch }

// All that's slow to work out from a scene.
pub data Picture { scene: Scene, octopus: Octopus, skins: List<Skin> }

pub fn Picture.of(take scene: Scene) -> Picture {
  octopus = Octopus(scene)
  Picture { scene, skins: skins_of(octopus), octopus }
}

// What's inside the frame, when the arms have grown to a share of their length.
pub fn Picture.marks(self, ink: Ink, water: Water, growth: F64 = 1.0) -> List<Mark> {
  layout = @octopus.layout
  skins = @skins.map(skin => skin.grown_to(growth))
  var marks = skins.map(arm_rim)
  marks.push(head_rim(layout.hub, layout.is_flipped))
  marks.append(layout.props.flat_map(object_rim))
  if layout.ribbon is some(ribbon) { marks.push(ribbon_rim(ribbon)) }
  marks.append(draw_stretches(@octopus.weave.behind, skins))
  if layout.ribbon is some(ribbon) { marks.append(draw_ribbon(ribbon)) }
  marks.append(layout.props.flat_map(draw_object))
  marks.append(draw_name(layout.letters, ink, water))
  marks.append(draw_stretches(@octopus.weave.in_front, skins))
  marks.append(draw_head(layout.hub, is_flipped: layout.is_flipped))
  marks
}

fn draw_stretches(stretches: [Stretch], skins: [Skin]) -> List<Mark> {
  stretches.flat_map(stretch => draw_stretch(skins[stretch.arm], stretch.from, stretch.to))
}
