// Turns an octopus into its mirror image. The lettering isn't mirrored with it, so an arm may no
// longer do its job where it lands. Only such an arm is grown again, and it keeps close to its
// pose.
import ./arm { ArmNumber, all_arms }
import ./design { Scene }
import ./growth { is_inside, mend }
import ./holds { can_hold }
import ./jobs { Job, flipped_jobs }
import ./layout { Layout }
import ./octopus { Octopus, woven }
import ./paths { depth_in }
import ./spiral { Curve }

// How much an arm minds straying from its pose. It's only given more freedom if it needs it.
const stiffnesses = [150.0, 50.0, 15.0, 3.0]

// Of an arm's last 40 beads, no more than this many should be behind the ribbon.
const end_beads = 40
const most_hidden_beads = 10

// `layout` is the flipped one.
pub fn mended_mirror_image(original: Octopus, scene: Scene, layout: Layout) -> Octopus {
  claim identical(result.layout, layout)

  jobs = flipped_jobs(original.layout, layout)
  var octopus =
    woven(layout, mirrored_curves(original, scene, layout, jobs), before_flip: original.weave)

  // An arm that would now cover a protected part has gone behind the lettering, and may have lost
  // its hook on the name, or its coil under the ribbon.
  accepted = flaws(original)
  for stiffness in stiffnesses {
    for number, job in jobs {
      present = flaws(octopus)
      if present <= accepted { return octopus }
      if not (is_hidden(octopus, number) or (job is :clasp(_, _) and not octopus.hooks_name())) {
        continue
      }

      var curves = copy octopus.curves
      curves[number] = mend(scene, layout, curves, number, job, stiffness)
      if not is_sound(curves[number], job, layout) { continue }
      other = woven(layout, curves, before_flip: original.weave)
      if flaws(other) < present { octopus = other }
    }
  }

  octopus
}

// An arm follows its object, or the head, if that has had to slide.
fn mirrored_curves(original: Octopus, scene: Scene, layout: Layout, jobs: [Job]) -> List<Curve> {
  has_head_moved = layout.hub != original.layout.hub.mirrored()
  var curves = original.curves.map(curve => curve.mirrored())
  for number, job in jobs {
    if has_head_moved or (job is :hold(grip) and grip != curves[number].gesture.center) {
      for stiffness in stiffnesses {
        curves[number] = mend(scene, layout, curves, number, job, stiffness)
        if is_sound(curves[number], job, layout) { break }
      }
    }
  }

  curves
}

// Each coil that's lost under the ribbon counts, and so does a name that isn't hooked.
fn flaws(octopus: Octopus) -> Int {
  all_arms.count(number => is_hidden(octopus, number)) + if octopus.hooks_name() { 0 } else { 1 }
}

fn is_hidden(octopus: Octopus, number: ArmNumber) -> Bool {
  ribbon = octopus.layout.ribbon else return false
  (arm, cloth) = (octopus.arms[number], ribbon.band.outlines())
  var hidden = 0
  for at in max(0, arm.last() - end_beads)..arm.last() {
    if octopus.weave.behind.any(stretch => stretch.paints(number, at))
        and cloth.any(shape => depth_in(shape, arm.beads[at].center) > 0.0) {
      hidden += 1
    }
  }

  hidden > most_hidden_beads
}

// Whether the arm stays in the frame, and has hold of its object if it has one.
fn is_sound(curve: Curve, job: Job, layout: Layout) -> Bool {
  if job is :hold(grip) and not can_hold(curve.arm(), grip) { return false }
  is_inside(curve, layout)
}
