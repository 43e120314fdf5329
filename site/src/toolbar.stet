// The buttons under the sheet, and the keys that do the same.
import icons { Icon }
import widgets/shortcuts { Command }
import ./downloads
import ./handles
import ./links
import ./stage
import ./studio

type Shortcut = undo | redo | cancel_drag

const commands: List<Command<Shortcut>> = [
  Command { id: :undo, label: "Undo", keys: "mod+z" },
  Command { id: :redo, label: "Redo", keys: "mod+shift+z" },
  Command { id: :cancel_drag, label: "Cancel the drag", keys: "escape" },
]

var listener = shortcuts.Listener()

pub fn press(event: KeyEvent) {
  shortcut = @listener.press(event, commands) else return
  match shortcut {
    :undo => studio.step_back()
    :redo => studio.step_forward()
    :cancel_drag => handles.cancel()
  }
}

pub view Toolbar() {
  <div class="toolbar">
    <button class="primary" on.click={studio.regrow()}>
      <Icon name={icons.refresh_cw}/>"Regrow"
    </button>
    <button
      aria-pressed={studio.scene.is_flipped}
      data-tip="Mirror the octopus and its objects, but not the lettering"
      on.click={studio.flip()}
    >
      <Icon name={icons.flip_vertical_2}/>"Flip"
    </button>
    <button
      class="icon"
      aria-label="Undo"
      data-tip="Undo"
      disabled={not studio.history.can_undo()}
      on.click={studio.step_back()}
    >
      <Icon name={icons.undo_2}/>
    </button>
    <button
      class="icon"
      aria-label="Redo"
      data-tip="Redo"
      disabled={not studio.history.can_redo()}
      on.click={studio.step_forward()}
    >
      <Icon name={icons.redo_2}/>
    </button>
    <button
      aria-pressed={stage.shows_guides}
      data-tip="Show the arms' numbers, their reach, and the letters' protected parts"
      on.click={stage.toggle_guides()}
    >
      <Icon name={icons.scan}/>"Guides"
    </button>
    <button on.click={links.copy_link()}><Icon name={icons.link}/>"Copy link"</button>
    <button
      aria-label="Download PNG"
      disabled={downloads.save.running}
      on.click={downloads.save(:png)}
    >
      <Icon name={icons.download}/>"PNG"
    </button>
    <button
      aria-label="Download SVG"
      disabled={downloads.save.running}
      on.click={downloads.save(:svg)}
    >
      <Icon name={icons.download}/>"SVG"
    </button>
  </div>
}
