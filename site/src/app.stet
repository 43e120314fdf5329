import browser
import ./canvas
import ./design { Scene }
import ./draw_frame { draw_frame }
import ./frames { Frame }
import ./inks { Ink }
import ./picture { Picture }

var frame = Frame.round
var name = "Nemo"

task repaint {
  restart on @frame, @name

  await next_draw()
  pen = document.element("canvas#sheet").get_context("2d") else return
  picture = Picture.of(Scene { frame: @frame, name: @name.first_bytes(200) })
  canvas.start_sheet(pen, Ink.vermilion)
  canvas.paint(pen, draw_frame(@frame.outline(), :waves) + picture.marks(), Ink.vermilion)
}

view Page() {
  <main class="flow">
    for choice in Frame.all {
      <button aria-pressed={choice == @frame} on.click={@frame = choice}>{choice.label}</button>
    }
    <label>"Name" <input value={edit @name}/></label>
    <canvas id="sheet" width="1600" height="1600" style.width="600px"></canvas>
  </main>
}
