// Puts a whole octopus together from a scene. The clever code only proposes, and whatever it comes
// up with, an Octopus can't be made unless it keeps the rules.
import ./arm { Arms }
import ./design { Scene }
import ./growth { grow }
import ./holds { Hold, assign, is_true_of, no_arm_holds_two }
import ./layout { Layout, accounts_for, lay_out }
import ./plait { plait }
import ./weave { Weave, is_cut_cleanly, paints_each_arm_once, spares_letters, weave }

pub type Octopus {
  pub readonly layout: Layout,
  // This type has room for exactly eight.
  pub readonly arms: Arms,
  // There's one of these for each of the layout's objects.
  pub readonly holds: List<Hold>,
  pub readonly weave: Weave,
}
  // Each object is held by an arm that can reach it, or is marked out of reach.
  claim @holds.size == @layout.props.size
  claim every at, hold in @holds { is_true_of(hold, @layout.props[at].grip, @arms, @holds) }
  claim no_arm_holds_two(@holds)
  // Every crossing has one upper arm.
  claim paints_each_arm_once(@weave.behind + @weave.in_front, @arms)
  claim every stretch in @weave.behind + @weave.in_front { is_cut_cleanly(stretch, @arms) }
  // No arm covers a letter's middle, or a part that tells it from another.
  claim every stretch in @weave.in_front {
    every letter in @layout.letters {
      spares_letters(stretch, @arms, [letter.middle])
        and spares_letters(stretch, @arms, letter.telling_parts)
    }
  }
  // Nor does one on the ribbon.
  claim if @layout.ribbon is some(ribbon) {
    every stretch in @weave.in_front {
      every letter in ribbon.letters {
        spares_letters(stretch, @arms, [letter.middle])
          and spares_letters(stretch, @arms, letter.telling_parts)
      }
    }
  }

pub fn Octopus.new(scene: Scene) -> Octopus {
  // Each object that was chosen gets a verdict, unless it's left off for want of room.
  claim accounts_for(result.layout, scene.items)

  layout = lay_out(scene)
  arms = grow(scene, layout)
  protected = layout.protected()
  holds = assign(arms, layout.props.map(prop => prop.grip))
  wishes = plait(
    arms,
    layout.solids(),
    protected,
    letters: layout.letters,
    ribbon: layout.ribbon?.solid else [],
  )
  woven = weave(arms, protected, wishes)
  Octopus { layout, arms, holds, weave: woven }
}
