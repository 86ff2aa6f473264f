// Keeps the show in the browser. The recordings have a slot to themselves, and are saved a puppet
// at a time, so that moving a lamp or recording someone else in another tab can't lose one.
import storage
import ./rules/animal { Animal }
import ./rules/keepsake {
  Arrangement, Performance, keep_recording, opening_performances, read_arrangement,
  read_performances, recording_of,
}
import ./rules/recording { Recording }
import ./rules/scene { Scene }

live arrangement_slot = storage.slot("arrangement", Arrangement {}, from_text: read_arrangement)

live performance_slot =
  storage.slot("performances", opening_performances(), from_text: read_performances)

pub fn arrangement() -> Arrangement { @arrangement_slot.value }
pub fn performances() -> List<Performance> { @performance_slot.value }

pub fn save_arrangement(latest: Arrangement) {
  if latest != arrangement() { @arrangement_slot.set(latest) }
}

// A take that has just been performed is the newest that there is, so it replaces any other.
// Returns that one, which may have come from another tab.
pub fn save_take(animal: Animal, latest: Recording?) -> Recording? {
  @performance_slot.change(kept => {
    replaced = recording_of(kept, animal)
    if not keep_recording(edit kept, animal, replaced, latest) { panic("it has two recordings") }
    replaced
  })
}

// Gives a scene's cast their recordings from it. Returns what everyone had before, which may have
// come from another tab.
pub fn save_cast(scene: Scene) -> List<Performance> {
  @performance_slot.change(kept => {
    before = copy kept
    scene.hand_out(edit kept)
    before
  })
}

// Returns false, and changes nothing, if the puppet's saved recording isn't the one given up.
pub fn swap_recording(animal: Animal, given_up: Recording?, latest: Recording?) -> Bool {
  @performance_slot.change(kept => keep_recording(edit kept, animal, given_up, latest))
}
