// Making, erasing and bringing back recordings.
import widgets/toasts
import ./rules/animal { Animal }
import ./rules/recording { Recording }
import ./stage
import ./trunk

// Whose recording is being made, from the start of the count-in.
pub live performer = stage.theater.troupe.draft?.animal
pub live is_counting_in = @performer is not none and stage.theater.troupe.tick < 0

pub fn start_or_finish() {
  if @performer is not none {
    stage.finish_recording()
  } else if stage.chosen is some(animal) {
    stage.start_recording(animal)
  }
}

task finish_when_full {
  run while stage.theater.troupe.is_draft_full()

  stage.finish_recording()
}

pub action erase(animal: Animal) {
  restart if running for animal

  erased = copy (stage.theater.troupe.puppet(animal).recording else return)
  is_erased = swap(animal, erased, none)
  stage.load_recording(animal)
  if not is_erased { return }
  if not await toasts.show_with_button("{animal.title}’s recording was erased.", "Undo") { return }
  _ = swap(animal, none, erased)

  // Putting it on stage starts the performance over, which would spoil a take that's being made.
  await until @performer is none
  stage.load_recording(animal)
}

// Changes what's saved, unless a newer recording has been made meanwhile, in this tab or another.
fn swap(animal: Animal, given_up: Recording?, latest: Recording?) -> Bool {
  is_swapped = trunk.swap_recording(animal, given_up, latest)
  if not is_swapped {
    toasts.show("{animal.title} has a newer recording, so that one stays.")
  }

  is_swapped
}
