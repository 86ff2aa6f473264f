// The recording buttons under the screen, and a line that says what to do next.
import icons { Icon }
import ../recorder
import ../rules/animal { Animal }
import ../rules/optics { is_near_screen }
import ../rules/vector { Vector }
import ../stage
import ./pause_button { PauseButton }
import ./puppet_panel { DimControls }
import ./single_press { SinglePress }

var has_mouse = not Window.matches_media("(pointer: coarse)")

live hint = next_hint()

fn next_hint() -> Text {
  if recorder.performer is some(performer) {
    if recorder.is_counting_in { return "Places, please! Take hold of {performer.title}." }
    return "Recording {performer.title}’s rods. Act your part, and then press Finish."
  }

  animal = stage.chosen else return "Pick a puppet from the basket."
  if stage.theater.shadows().is_empty() {
    return "Both lamps are out. Light one, or say good night."
  }

  if stage.theater.troupe.follows_recording(animal) {
    return "{animal.title} keeps to its recording. Jostle it with another puppet, or erase it to take the rods."
  }

  if not is_in_sight(animal) {
    return "{animal.title}’s shadow is off the edge. Backstage, carry the puppet toward the screen."
  }

  "Drag {animal.title}’s shadow, or its ringed hand. "
    + if @has_mouse {
      "Scroll on it to make it loom, and double-click to turn it."
    } else {
      "Slide it toward the lamps to make it loom."
    }
}

fn is_in_sight(animal: Animal) -> Bool {
  stage.theater.shadows().any(shadow => {
    shadow.animal == animal
      and is_near_screen(shadow.spot_of(Vector {}), 120.0 * shadow.projection.scale())
  })
}

pub view Prompter(are_lights_down: Bool) {
  <div class="prompter">
    // A double click or a held Enter would finish a take, and then start recording over it.
    <SinglePress
      class="primary"
      disabled={stage.chosen is none}
      on.press={recorder.start_or_finish()}
    >
      if recorder.performer is none {
        <Icon name={icons.circle_dot}/>"Record {stage.chosen?.title else ""}"
      } else {
        <Icon name={icons.square}/>"Finish"
      }
    </SinglePress>
    if recorder.performer is none {
      <Playback/>
    } else {
      <button on.click={stage.cancel_recording()}>"Cancel"</button>
    }
    if are_lights_down { <DimControls/> }
    <p id="hint" role="status">{@hint}</p>
  </div>
}

view Playback() {
  <PauseButton is_playing={stage.theater.troupe.is_playing} disabled={not stage.can_pause}/>
  if stage.chosen is some(animal) and stage.theater.troupe.follows_recording(animal) {
    <button aria-label="Erase {animal.title}’s recording" on.click={recorder.erase(animal)}>
      <Icon name={icons.eraser}/>"Erase"
    </button>
  }
}
