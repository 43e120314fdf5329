// The tray of objects to choose from, and the list that says which arm has each.
import icons { Icon }
import ./arm { shown_number }
import ./design { most_objects }
import ./draw_object { draw_object }
import ./edits { with_added, with_turned, without }
import ./geometry { Point }
import ./holds { Hold }
import ./inks { Ink }
import ./objects { Kind, Prop }
import ./studio
import ./svg { path_data }

const turn_degrees = 20.0

fn toggle(kind: Kind) {
  scene = studio.scene
  studio.change_scene(if scene.has(kind) { without(scene, kind) } else { with_added(scene, kind) })
}

fn turn(kind: Kind, degrees: F64) {
  studio.change_scene(with_turned(studio.scene, kind, degrees))
}

table status(hold: Hold?) -> Text {
  none                  => "Reaching…"
  some(:held(arm))      => "Held by arm {shown_number(arm)}"
  some(:too_far)        => "Out of reach: too far from the head"
  some(:no_way_through) => "Out of reach: no free arm can get round it"
  some(:no_room)        => "Out of reach: there's no room for it"
}

pub view ObjectList() {
  items = studio.scene.items

  <fieldset class="control">
    <legend>"Things to hold " <small>"{items.size} of {most_objects}"</small></legend>
    <div class="tiles tray">
      for kind in Kind.all {
        <button
          class="tile"
          aria-pressed={studio.scene.has(kind)}
          disabled={items.size == most_objects and not studio.scene.has(kind)}
          on.click={toggle(kind)}
        >
          <Thumbnail kind={kind}/>
          {kind.label}
        </button>
      }
    </div>
    <ul class="held">
      for item in items { <Row kind={item.kind}/> }
    </ul>
    if items.is_empty() {
      <small>"Choose an object, and an arm will reach for it."</small>
    }
  </fieldset>
}

view Row(kind: Kind) {
  <li class.out-of-reach={studio.is_out_of_reach(kind)}>
    <strong>{kind.label}</strong>
    <span>{status(studio.hold_of(kind))}</span>
    <button
      class="ghost icon small"
      aria-label="Turn the {kind.name} left"
      on.click={turn(kind, -turn_degrees)}
    >
      <Icon name={icons.rotate_ccw}/>
    </button>
    <button
      class="ghost icon small"
      aria-label="Turn the {kind.name} right"
      on.click={turn(kind, turn_degrees)}
    >
      <Icon name={icons.rotate_cw}/>
    </button>
  </li>
}

view Thumbnail(kind: Kind) {
  <svg viewBox="-80 -120 160 230" aria-hidden="true">
    for at, mark in draw_object(Prop { kind, grip: Point {}, turn: 0.2 }) key at {
      color = Ink.vermilion.color(mark.tone)
      if mark.pen is some(width) {
        <path d={path_data(mark.lines)} fill="none" stroke={color} stroke-width={width + 1.5}/>
      } else {
        <path d={path_data(mark.lines)} fill={color}/>
      }
    }
  </svg>
}
