// The see-through buttons that lie over the head and the objects, by which they're dragged, or
// moved with the arrow keys.
import ./edits { Piece, with_moved, with_stepped }
import ./geometry { Point, point, sheet_size }
import ./studio

const key_step = 20.0

// A press that strays less than this is a click, and moves nothing.
const least_drag = 6.0

// `start` is in the window's pixels, and `step` is how far the piece has come on the sheet.
pub data Drag { piece: Piece, pointer: Int, start: Point, step: Point = Point {} }

pub fn Drag.has_moved(self) -> Bool { @step.length() >= least_drag }

pub var drag: Drag? = none

pub fn cancel() { @drag = none }

// A drag makes no sense once the scene has changed under it, as it does at an Undo.
task cancel_when_scene_changes {
  restart on studio.scene

  cancel()
}

fn pick_up(piece: Piece, event: PointerEvent) {
  if @drag is not none or event.button != 0 { return }
  @drag = Drag { piece, pointer: event.id, start: point(event.client_x, event.client_y) }
}

fn follow(event: PointerEvent) {
  if edit @drag is some(held) and held.pointer == event.id {
    held.step = (point(event.client_x, event.client_y) - held.start) * (sheet_size / event.width)
  }
}

fn put_down(event: PointerEvent) {
  held = @drag else return
  if held.pointer != event.id { return }
  cancel()
  if held.has_moved() {
    studio.change_scene(with_moved(studio.scene, held.piece, held.step))
  }
}

fn step_by_key(piece: Piece, event: KeyEvent) {
  direction = match event.key {
    "ArrowLeft" => point(-1, 0)
    "ArrowRight" => point(1, 0)
    "ArrowUp" => point(0, -1)
    "ArrowDown" => point(0, 1)
    else => return
  }

  event.prevent_default()
  studio.change_scene(with_stepped(studio.scene, piece, direction * key_step))
}

pub view Handles() {
  <div
    class="handles"
    on.pointermove={follow(event)}
    on.pointerup={put_down(event)}
    on.pointercancel={cancel()}
  >
    <Handle
      piece={:head}
      label="Move the head"
      center={studio.layout.hub + point(10, -115).faced(studio.layout.is_flipped)}
      turn={0.0}
    />
    for prop in studio.layout.props key prop.kind {
      <Handle
        piece={:object(prop.kind)}
        label="Move the {prop.kind.name}"
        center={prop.grip}
        turn={prop.turn}
      />
      if studio.is_out_of_reach(prop.kind) {
        <span class="tag" style.left="{prop.grip.x / 10.0}%" style.top="{prop.grip.y / 10.0}%">
          "Out of reach"
        </span>
      }
    }
  </div>
}

view Handle(piece: Piece, label: Str, center: Point, turn: F64) {
  <button
    class="handle"
    class.head={piece == :head}
    aria-label={label}
    data-tip="Drag, or use the arrow keys"
    style.left="{center.x / 10.0}%"
    style.top="{center.y / 10.0}%"
    style.rotate="{turn}rad"
    on.pointerdown={pick_up(piece, event)}
    on.pointermove={}
    on.keydown={step_by_key(piece, event)}
  ></button>
}
