import browser
import ./canvas
import ./draw_frame { draw_frame }
import ./frames { Frame }
import ./inks { Ink }

var frame = Frame.round

task repaint {
  restart on @frame

  await next_draw()
  pen = document.element("canvas#sheet").get_context("2d") else return
  canvas.start_sheet(pen, Ink.vermilion)
  canvas.paint(pen, draw_frame(@frame.outline(), :waves), Ink.vermilion)
}

view Page() {
  <main class="flow">
    for choice in Frame.all {
      <button aria-pressed={choice == @frame} on.click={@frame = choice}>{choice.label}</button>
    }
    <canvas id="sheet" width="1600" height="1600" style.width="600px"></canvas>
  </main>
}
