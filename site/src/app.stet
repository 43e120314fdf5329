// A page on which to design a bookplate or a tattoo of an octopus.
import site
import widgets/toasts
import widgets/tooltips
import ./controls { Dials, Finish, FramePicker, MottoField, NameField }
import ./object_list { ObjectList }
import ./stage { Stage }
import ./toolbar { Toolbar }

// As Wasm, the search for the arms takes about half the time.
const config = site.Config { wasm: ["site/src/growth"] }

view Page() {
  <main on.keydown={toolbar.press(event)}>
    <header>
      <h1>"Octopus in a Frame"</h1>
      <p>
        "Give it a name and a few things to hold, and it grows its eight arms to fit. Drag the objects, or its head, to rearrange them."
      </p>
    </header>
    <section class="desk" aria-label="Your design">
      <Stage/>
      <Toolbar/>
    </section>
    <section class="panel" aria-label="Choices">
      <NameField/>
      <MottoField/>
      <FramePicker/>
      <ObjectList/>
      <Dials/>
      <Finish/>
    </section>
    <toasts.ToastList/>
    <tooltips.Tooltips/>
  </main>
}
