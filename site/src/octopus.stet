// Puts a whole octopus together from a scene. The clever code only proposes, and whatever it comes
// up with, an Octopus can't be made unless it keeps the rules.
import ./arm { Arms }
import ./design { Scene }
import ./flip { mended_mirror_image }
import ./growth { grow }
import ./holds { Hold, assign, is_true_of, no_arm_holds_two }
import ./jobs { share_jobs }
import ./judge { least_hook_beads }
import ./layout { Layout, accounts_for, lay_out }
import ./plait { Scenery, plait, plait_again }
import ./spiral { Curve }
import ./weave { Weave, is_cut_cleanly, paints_each_arm_once, spares_letters, weave }

const spare_seed_steps: List<u16> = [20_011, 40_009]

pub type Octopus {
  pub readonly layout: Layout,
  // This type has room for exactly eight.
  pub readonly arms: Arms,
  // There's one of these for each of the layout's objects.
  pub readonly holds: List<Hold>,
  pub readonly weave: Weave,
  // What the arms were grown from.
  pub readonly curves: List<Curve>,
}
  // Each object is held by an arm that can reach it, or is marked out of reach.
  claim @holds.size == @layout.props.size
  claim every at, hold in @holds { is_true_of(hold, @layout.props[at].grip, @arms, @holds) }
  claim no_arm_holds_two(@holds)
  // Every crossing has one upper arm.
  claim paints_each_arm_once(@weave.behind + @weave.in_front, @arms)
  claim every stretch in @weave.behind + @weave.in_front { is_cut_cleanly(stretch, @arms) }
  // No arm covers a letter's middle, or a part that tells it from another.
  claim every stretch in @weave.in_front {
    every letter in @layout.letters {
      spares_letters(stretch, @arms, [letter.middle])
        and spares_letters(stretch, @arms, letter.telling_parts)
    }
  }
  // Nor does one on the ribbon.
  claim if @layout.ribbon is some(ribbon) {
    every stretch in @weave.in_front {
      every letter in ribbon.letters {
        spares_letters(stretch, @arms, [letter.middle])
          and spares_letters(stretch, @arms, letter.telling_parts)
      }
    }
  }

pub fn Octopus.new(scene: Scene) -> Octopus {
  // Each object that was chosen gets a verdict, unless it's left off for want of room.
  claim accounts_for(result.layout, scene.items)

  // So the rules above are about the lettering where it's painted, even when the rest is flipped.
  claim identical(result.layout, lay_out(scene))

  layout = lay_out(scene)
  if not scene.is_flipped { return grown(scene, layout) }

  // The search would find another pose for a flipped layout, so that takes the unflipped one's.
  mended_mirror_image(grown(scene, lay_out(scene.flipped())), scene, layout)
}

fn grown(scene: Scene, layout: Layout) -> Octopus {
  claim identical(result.layout, layout)

  first = woven(layout, grow(scene, layout))
  if not may_grow_again(scene) or first.hooks_name() { return first }
  if not share_jobs(layout).any(job => job is :clasp(_, _)) { return first }

  // Small letters are hard to hook, so try again from seeds that Regrow won't soon come to. A hook
  // isn't worth letting go of an object for.
  for step in spare_seed_steps {
    other = woven(layout, grow(Scene { ..scene, seed: scene.seed +% step }, layout))
    if other.hooks_name() and other.held_count() >= first.held_count() { return other }
  }

  first
}

// Saved designs with one line and no motto were grown just once, and have to keep their pictures.
fn may_grow_again(scene: Scene) -> Bool { not scene.has_one_line_and_no_motto() }

// Whether the spine of an arm runs over the name's ink, for more than a bead or two.
pub fn Octopus.hooks_name(self) -> Bool {
  beads = @weave.in_front.flat_map(it => @arms[it.arm].beads[it.from..it.to])
  @layout.letters.sum(letter => {
    box = letter.box()
    beads.count(bead => box.has(bead.center) and letter.is_inked_at(bead.center))
  }) >= least_hook_beads
}

fn Octopus.held_count(self) -> Int { @holds.count(hold => hold is :held(_)) }

// `before_flip` is the weave that a flipped octopus keeps to.
pub fn woven(layout: Layout, curves: [Curve], before_flip: read Weave? = none) -> Octopus {
  claim identical(result.layout, layout)

  arms: Arms = curves.map(curve => curve.arm())
  holds = assign(arms, layout.props.map(prop => prop.grip))
  scenery = Scenery.of(layout)
  wishes = match before_flip {
    none => plait(arms, scenery)
    some(before) => plait_again(arms, scenery, before)
  }

  Octopus { layout, weave: weave(arms, scenery.protected, wishes), arms, holds, curves }
}
