import browser
import ./canvas
import ./draw_frame { draw_frame }
import ./draw_name { draw_name }
import ./lettering { set_name }
import ./draw_head { draw_head }
import ./draw_object { draw_object }
import ./geometry { point }
import ./objects { Prop }
import ./frames { Frame }
import ./inks { Ink }

var frame = Frame.round
var name = "Nemo"

task repaint {
  restart on @frame, @name

  await next_draw()
  pen = document.element("canvas#sheet").get_context("2d") else return
  canvas.start_sheet(pen, Ink.vermilion)
  canvas.paint(pen, draw_frame(@frame.outline(), :waves), Ink.vermilion)
  canvas.paint(
    pen,
    draw_object(Prop { kind: :key, grip: point(230, 400), turn: -0.3 }),
    Ink.vermilion,
  )
  canvas.paint(pen, draw_head(point(500, @frame.head_y)), Ink.vermilion)
  canvas.paint(pen, draw_name(set_name(@name, @frame)), Ink.vermilion)
}

view Page() {
  <main class="flow">
    for choice in Frame.all {
      <button aria-pressed={choice == @frame} on.click={@frame = choice}>{choice.label}</button>
    }
    <label>"Name" <input value={edit @name}/></label>
    <canvas id="sheet" width="1600" height="1600" style.width="600px"></canvas>
  </main>
}
