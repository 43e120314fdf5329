// The controls for the name, the motto, the frame, the arms and the ink.
import ./design { Design, Dial, Scene, Wording }
import ./frames { Frame }
import ./inks { Ink, Water }
import ./line_breaks { most_letters }
import ./ribbon { Place }
import ./spelling { Spelling, most_motto_letters, spell, spell_motto }
import ./studio
import ./svg { path_data }

pub view NameField() {
  <div class="control">
    <label for="name">"Name"</label>
    <input
      id="name"
      maxlength="80"
      autocomplete="off"
      spellcheck="false"
      placeholder="A first name, or a full one"
      aria-describedby="name-notes"
      value={studio.scene.name}
      on.input={studio.change_scene(
        Scene { ..studio.scene, name: Wording.of(value) else return },
        burst: :name,
      )}
      on.change={studio.end_burst()}
    />
    <Notes id="name-notes" spelling={spell(studio.scene.name)} limit={most_letters}/>
  </div>
}

pub view MottoField() {
  <div class="control">
    <label for="motto">"Motto"</label>
    <div class="motto">
      <input
        id="motto"
        maxlength="80"
        autocomplete="off"
        spellcheck="false"
        placeholder="Words for a ribbon"
        aria-describedby="motto-notes"
        value={studio.scene.motto}
        on.input={studio.change_scene(
          Scene { ..studio.scene, motto: Wording.of(value) else return },
          burst: :motto,
        )}
        on.change={studio.end_burst()}
      />
      <button on.click={studio.change_scene(Scene { ..studio.scene, motto: "Ex Libris" })}>
        "Ex Libris"
      </button>
    </div>
    <Notes id="motto-notes" spelling={spell_motto(studio.scene.motto)} limit={most_motto_letters}/>
    <div class="segmented" role="group" aria-label="Place of the ribbon">
      for place in Place.all {
        <button
          aria-pressed={place == studio.scene.motto_place}
          on.click={studio.change_scene(Scene { ..studio.scene, motto_place: place })}
        >
          {place.label}
        </button>
      }
    </div>
  </div>
}

// Says what's drawn more plainly than it was typed, or isn't drawn.
view Notes(id: Literal, spelling: Spelling, limit: Int) {
  <div id={id} class="notes" aria-live="polite">
    for stand_in in spelling.stand_ins key stand_in.typed {
      <p>"{stand_in.typed} is drawn as {stand_in.drawn}."</p>
    }
    if not spelling.left_out.is_empty() {
      <p>"Left out, since it isn't in this alphabet: {spelling.left_out}"</p>
    }
    if spelling.is_cut_short {
      <p>"Some letters are cut off, since a line holds only {limit}."</p>
    }
  </div>
}

pub view FramePicker() {
  <fieldset class="control">
    <legend>"Frame"</legend>
    <div class="tiles frames">
      for frame in Frame.all {
        <button
          class="tile"
          aria-pressed={frame == studio.scene.frame}
          on.click={studio.change_scene(Scene { ..studio.scene, frame })}
        >
          <svg viewBox="0 0 1000 1000" aria-hidden="true">
            <path d={path_data([frame.outline()])}/>
          </svg>
          {frame.label}
        </button>
      }
    </div>
  </fieldset>
}

pub view Dials() {
  scene = studio.scene

  <div class="control">
    <Slider
      label="Curl"
      low="loose"
      high="tight"
      setting={scene.curl}
      on.slide={studio.change_scene(Scene { ..studio.scene, curl: value }, burst: :curl)}
    />
    <Slider
      label="Taper"
      low="stout"
      high="fine"
      setting={scene.taper}
      on.slide={studio.change_scene(Scene { ..studio.scene, taper: value }, burst: :taper)}
    />
    <Slider
      label="Tangle"
      low="tidy"
      high="knotted"
      setting={scene.tangle}
      on.slide={studio.change_scene(Scene { ..studio.scene, tangle: value }, burst: :tangle)}
    />
  </div>
}

view Slider(label: Str, low: Str, high: Str, setting: Dial, on.slide: Dial) {
  <div class="dial">
    <strong aria-hidden="true">{label}</strong>
    <small>{low}</small>
    <input
      type="range"
      min="0"
      max="100"
      step="5"
      aria-label={label}
      value={setting}
      on.input={on.slide(value)}
      on.change={studio.end_burst()}
    />
    <small>{high}</small>
  </div>
}

pub view Finish() {
  <div class="finish">
    <fieldset class="control">
      <legend>"Ink"</legend>
      <div class="swatches">
        for ink in Ink.all {
          <button
            class="swatch"
            aria-label={ink.label}
            data-tip={ink.label}
            aria-pressed={ink == studio.design.ink}
            on.click={studio.change(Design { ..studio.design, ink })}
          >
            <span style.background-color={ink.skin}></span>
            <span style.background-color={ink.letter}></span>
          </button>
        }
      </div>
    </fieldset>
    <fieldset class="control">
      <legend>"Water"</legend>
      <div class="segmented">
        for water in Water.all {
          <button
            aria-pressed={water == studio.design.water}
            on.click={studio.change(Design { ..studio.design, water })}
          >
            {water.label}
          </button>
        }
      </div>
    </fieldset>
  </div>
}
