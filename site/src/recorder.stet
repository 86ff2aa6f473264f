// Making, erasing and bringing back recordings.
import widgets/toasts
import ./rules/animal { Animal }
import ./stage

// Whose recording is being made, from the start of the count-in.
pub live performer = stage.theater.troupe.draft?.animal
pub live is_counting_in = @performer is not none and stage.theater.troupe.tick < 0

pub fn start_or_finish() {
  if @performer is not none {
    stage.finish_recording()
  } else if stage.chosen is some(animal) {
    stage.start_recording(animal)
  }
}

task finish_when_full {
  run while stage.theater.troupe.is_draft_full()

  stage.finish_recording()
}

pub action erase(animal: Animal) {
  restart if running for animal

  erased = copy (stage.theater.troupe.puppet(animal).recording else return)
  stage.set_recording(animal, none)
  if not await toasts.show_with_button("{animal.title}’s recording was erased.", "Undo") { return }
  if stage.theater.troupe.puppet(animal).recording is not none {
    toasts.show("{animal.title} has a newer recording, so that one stays.")
    return
  }

  // Bringing it back starts the performance over, which would spoil a recording that's being made.
  await until @performer is none
  if stage.theater.troupe.puppet(animal).recording is none { stage.set_recording(animal, erased) }
}
