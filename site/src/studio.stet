// The design that's being worked on, and the picture that's grown from it.
import worker
import extra/undo
import ./design { Design, Scene }
import ./holds { Hold }
import ./keeping
import ./layout { lay_out }
import ./objects { Kind }
import ./picture { Picture }

// A dial that's still moving, or a name that's still being typed, isn't worth growing for.
const settling_time = 90ms
const growing_ms = 1100.0

// A run of changes to one control, which Undo takes back as one step.
pub type Burst = name | motto | curl | taper | tangle

// How a design came to be on the page. It was opened from what's kept or from a link, or was made
// here by a change, which may happen to give one that has been set aside.
type Origin = opened | made | made_again
pub type Step { design: Design, origin: Origin = :opened }

var step = Step { design: keeping.opening_design }
pub var history = opening_history()
var burst: Burst? = none

// The last picture that was finished. It stays up while the next one is worked out.
pub var picture: Picture? = none

// How far the picture's arms have grown, from 0 to 1.
pub var growth = 0.0

pub live design = @step.design
pub live scene = @design.scene
pub live layout = lay_out(@scene)
pub live is_current = @picture?.scene == @scene

// What has become of an object. It's none while the arms are still being worked out.
pub fn hold_of(kind: Kind) -> Hold? {
  if not @is_current { return none }
  octopus = try @picture?.octopus
  if octopus.layout.left_off.any(prop => prop.kind == kind) { return :no_room }
  octopus.holds[try octopus.layout.props.find_where(prop => prop.kind == kind)]
}

pub fn is_out_of_reach(kind: Kind) -> Bool {
  hold_of(kind) is some(:too_far | :no_way_through | :no_room)
}

// Undo leads back through the designs that were set aside.
fn opening_history() -> undo.History<Step> {
  var steps = undo.History<Step>.new(max_steps: 200)
  for earlier in keeping.others_than(keeping.opening_design) {
    steps.record(Step { design: earlier })
  }

  steps
}

// A reload brings back this tab's design, even if it was never changed here.
task keep_opening_design { keeping.keep_in_tab(@design) }

pub fn change(take next: Design, burst: Burst? = none) {
  if next == @design { return }
  if burst is none or burst != @burst { @history.record(@step) }
  @burst = burst
  keeping.save(@design, next)
  @step = Step {
    origin: if keeping.is_set_aside(next) { :made_again } else { :made },
    design: next,
  }
}

// Takes up a design from elsewhere, in place of the one that's being worked on.
pub fn open(take next: Design) {
  if next != @design { keeping.set_aside(@design) }
  change(next)
  @step.origin = :opened
}

pub fn change_scene(take next: Scene, burst: Burst? = none) {
  change(Design { ..@design, scene: next }, burst: burst)
}

pub fn end_burst() { @burst = none }

pub fn step_back() {
  end_burst()
  before = @step
  if not @history.undo(edit @step) { return }
  match before.origin {
    // Redo wouldn't outlast a change to the design that's been brought back, or a reload.
    :opened => keeping.set_aside(before.design)
    // Another tab may have set it aside meanwhile.
    :made => keeping.take_back(before.design)
    :made_again => {}
  }

  keeping.save(before.design, @design)
}

pub fn step_forward() {
  end_burst()
  before = @design
  if @history.redo(edit @step) { keeping.save(before, @design) }
}

pub fn regrow() { change_scene(Scene { ..@scene, seed: @scene.seed +% 1 }) }

pub fn flip() { change_scene(@scene.flipped()) }

task follow_scene {
  restart on @scene

  if @is_current { return }
  await sleep(settling_time)
  wanted = @scene
  @picture = await worker.run(() => Picture.of(wanted))
  unfurl()
}

action unfurl() {
  restart if running

  @growth = if Window.matches_media("(prefers-reduced-motion: reduce)") { 1.0 } else { 0.0 }
  start = await Window.next_frame()
  while @growth < 1.0 {
    now = await Window.next_frame()
    @growth = 1.0 - (1.0 - min(1.0, (now - start) / growing_ms)).powi(2)
  }
}
