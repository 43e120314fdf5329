// The sheet on which the design is drawn.
import browser
import ./canvas
import ./draw_frame { draw_frame }
import ./guides
import ./handles { Handles }
import ./studio

live ink = studio.design.ink
live water = studio.design.water

// The frame belongs to the picture that's showing, and changes when the arms do.
live frame = studio.picture?.scene.frame else studio.scene.frame
live backdrop = draw_frame(@frame.outline(), @water)
live octopus_marks = studio.picture?.marks(@ink, @water, growth: studio.growth) else []

pub var shows_guides = false

pub fn toggle_guides() { @shows_guides = not @shows_guides }

// The canvas has one pixel for each of the screen's, which keeps the hatching sharp.
var pixels = 800

fn follow_size(element: HTMLCanvasElement) {
  ResizeObserver(_ => {
    @pixels = (F64(element.client_width) * window.device_pixel_ratio).to_int_clamped(200, 3000)
  }).observe(element)
}

task repaint {
  restart on @pixels, @backdrop, @ink, @octopus_marks, handles.drag, @shows_guides

  await next_draw()
  pen = document.element("canvas#sheet").get_context("2d") else return
  canvas.start_sheet(pen, @ink)
  canvas.paint(pen, @backdrop, @ink)
  canvas.paint(pen, @octopus_marks, @ink)
  if handles.drag is some(drag) and drag.has_moved() {
    guides.paint_move(pen, studio.layout, drag.piece, drag.step, @ink)
  } else if @shows_guides and studio.picture is some(picture) {
    guides.paint_rules(pen, picture.octopus, @ink)
  }
}

pub view Stage() {
  <div class="stage" aria-busy={not studio.is_current}>
    <canvas
      id="sheet"
      width={@pixels}
      height={@pixels}
      on.mount={follow_size(element)}
      role="img"
      aria-label={description()}
    ></canvas>
    <Handles/>
  </div>
}

fn description() -> Text {
  scene = studio.scene
  name = if scene.name.is_blank() { "" } else { ", holding the name {scene.name.trim()}" }
  motto = if studio.layout.ribbon is none { "" } else { ", with the motto {scene.motto.trim()}" }
  octopus = if scene.is_flipped { "A flipped octopus" } else { "An octopus" }
  "{octopus} in the {scene.frame.name} frame{name}{motto}"
}
