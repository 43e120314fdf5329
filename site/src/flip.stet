// Turns an octopus into its mirror image. The lettering isn't mirrored with it, so an arm may no
// longer do its job where it lands. Only such an arm is grown again, and it keeps close to its
// pose.
import ./arm { ArmNumber, all_arms }
import ./design { Scene }
import ./growth { is_inside, mend }
import ./holds { can_hold }
import ./jobs { Job, flipped_jobs }
import ./layout { Layout }
import ./octopus { Octopus, woven }
import ./spiral { Curve }

// How much an arm minds straying from its pose. It's only given more freedom if it needs it.
const stiffnesses = [150.0, 50.0, 15.0, 3.0]

// `layout` is the flipped one.
pub fn flipped(original: Octopus, scene: Scene, layout: Layout) -> Octopus {
  claim identical(result.layout, layout)

  (jobs, earlier) = (flipped_jobs(original.layout, layout), original.weave.order())
  has_head_moved = layout.hub != original.layout.hub.mirrored()
  var curves = original.curves.map(curve => curve.mirrored())
  for number in all_arms {
    job = jobs[number]
    if has_head_moved or (job is :hold(grip) and grip != curves[number].gesture.center) {
      for stiffness in stiffnesses {
        curves[number] = mend(scene, layout, curves, number, job, stiffness)
        if is_sound(curves[number], job, layout) { break }
      }
    }
  }

  woven(layout, curves, earlier: earlier)
}

// Whether the arm stays in the frame, and has hold of its object if it has one.
fn is_sound(curve: Curve, job: Job, layout: Layout) -> Bool {
  if job is :hold(grip) and not can_hold(curve.arm(), grip) { return false }
  is_inside(curve, layout)
}
