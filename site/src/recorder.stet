// Making and erasing recordings.
import ./rules/animal { Animal }
import ./rules/keepsake { Swap }
import ./stage
import ./trunk
import ./undos

// Whose recording is being made, from the start of the count-in.
pub live performer = stage.theater.troupe.draft?.animal
pub live is_counting_in = @performer is not none and stage.theater.troupe.tick < 0

pub fn start_or_finish() {
  if @performer is not none {
    finish()
  } else if stage.chosen is some(animal) {
    stage.start_recording(animal)
  }
}

task finish_when_full {
  run while stage.theater.troupe.is_draft_full()

  finish(has_run_out: true)
}

fn finish(has_run_out: Bool = false) {
  animal = stage.finish_recording() else return
  later = stage.theater.troupe.puppet(animal).recording
  earlier = trunk.save_take(animal, later) else return
  undos.offer_for_take(Swap { animal, earlier, later }, has_run_out)
}

pub fn erase(animal: Animal) {
  earlier = copy (stage.theater.troupe.puppet(animal).recording else return)
  is_erased = trunk.swap_or_say_why(animal, copy earlier, none)
  stage.load_recording(animal)
  if is_erased { undos.offer_for_erase(Swap { animal, earlier, later: none }) }
}
