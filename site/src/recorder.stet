// Making, erasing and bringing back recordings.
import widgets/toasts
import ./rules/animal { Animal }
import ./rules/recording { Recording }
import ./stage
import ./trunk
import ./undos { asks_to_undo, undo_time }

// Whose recording is being made, from the start of the count-in.
pub live performer = stage.theater.troupe.draft?.animal
pub live is_counting_in = @performer is not none and stage.theater.troupe.tick < 0

const until_dismissed = 0s

pub fn start_or_finish() {
  if @performer is not none {
    finish(undo_time)
  } else if stage.chosen is some(animal) {
    stage.start_recording(animal)
  }
}

task finish_when_full {
  run while stage.theater.troupe.is_draft_full()

  // A take that runs out may have been started by a stray key, with nobody watching.
  finish(until_dismissed)
}

fn finish(offer_time: Duration) {
  animal = stage.finish_recording() else return
  latest = stage.theater.troupe.puppet(animal).recording
  replaced = trunk.save_take(animal, latest) else return
  notice = "{animal.title}’s last recording was replaced."
  offer_undo(notice, "{animal.title}’s new take", offer_time, animal, replaced, latest)
}

pub fn erase(animal: Animal) {
  erased = copy (stage.theater.troupe.puppet(animal).recording else return)
  is_erased = swap(animal, copy erased, none)
  stage.load_recording(animal)
  if is_erased {
    notice = "{animal.title}’s recording was erased."
    offer_undo(notice, "erasing {animal.title}’s recording", undo_time, animal, erased, none)
  }
}

action offer_undo(
  notice: Text,
  deed: Text,
  time: Duration,
  animal: Animal,
  earlier: Recording,
  later: Recording?,
) {
  overlap if running

  if not await asks_to_undo(notice, deed, [:recording(animal)], time: time) { return }
  _ = swap(animal, later, copy earlier)

  // Putting it on stage starts the performance over, which would spoil a take that's being made.
  await until @performer is none
  stage.load_recording(animal)
}

// Changes what's saved, unless a newer recording has been made meanwhile, in this tab or another.
pub fn swap(animal: Animal, given_up: Recording?, latest: Recording?) -> Bool {
  is_swapped = trunk.swap_recording(animal, given_up, latest)
  if not is_swapped {
    toasts.show("{animal.title} has a newer recording, so that one stays.")
  }

  is_swapped
}
