// Keeps the stage in the browser. The recordings have a slot to themselves, and are saved a puppet
// at a time, so that moving a lamp or recording someone else in another tab can't lose one.
import storage
import widgets/toasts
import ./rules/animal { Animal }
import ./rules/keepsake {
  Arrangement, PuppetRecording, Swap, keep_recording, opening_recordings, read_arrangement,
  read_recordings, recording_of,
}
import ./rules/recording { Recording }
import ./rules/scene { Scene }

live arrangement_slot = storage.slot("arrangement", Arrangement {}, from_text: read_arrangement)

// Its key is an older word for them, which saves still use.
live recordings_slot =
  storage.slot("performances", opening_recordings(), from_text: read_recordings)

pub fn arrangement() -> Arrangement { @arrangement_slot.value }
pub fn recordings() -> List<PuppetRecording> { @recordings_slot.value }

pub fn save_arrangement(latest: Arrangement) {
  if latest != arrangement() { @arrangement_slot.set(latest) }
}

// A take that has just been performed is the newest that there is, so it replaces any other.
// Returns that one, which may have come from another tab.
pub fn save_take(animal: Animal, latest: Recording?) -> Recording? {
  @recordings_slot.change(kept => {
    replaced = recording_of(kept, animal)
    if not keep_recording(edit kept, animal, replaced, latest) { panic("it has two recordings") }
    replaced
  })
}

// Gives a scene's cast their recordings from it. Returns those that it altered, whose earlier ones
// may have come from another tab.
pub fn save_cast(scene: Scene) -> List<Swap> {
  @recordings_slot.change(kept => {
    swaps = scene.swaps_in(kept)
    scene.hand_out(edit kept)
    swaps
  })
}

// If the puppet's saved recording isn't the one given up, a newer one has been made, in this tab or
// another. Then this changes nothing, says so in a notice, and returns false.
pub fn swap_or_say_why(animal: Animal, given_up: Recording?, latest: Recording?) -> Bool {
  is_swapped = @recordings_slot.change(kept => keep_recording(edit kept, animal, given_up, latest))
  if not is_swapped {
    toasts.show("{animal.title} has a newer recording, so that one stays.")
  }

  is_swapped
}
