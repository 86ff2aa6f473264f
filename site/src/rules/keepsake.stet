// What's kept of a show from one evening to the next.
import json { Json }
import ../leather/scenery { Scenery }
import ./animal { Animal }
import ./lamps { Lamps }
import ./opening { dragon_dance, entrance }
import ./recording { Recording }
import ./rods { Rods }
import ./troupe { Troupe }

// Where a puppet on stage was left. It's none if a recording, or its entrance, decides that.
pub data Place is Json { animal: Animal, rods: Rods? = none }

pub data Arrangement is Json {
  places: List<Place> = [Place { animal: :hare }, Place { animal: :dragon }],
  lamps: Lamps = Lamps {},
  scenery: Scenery = :forest,
}

pub data Performance is Json { animal: Animal, recording: Recording }

pub fn opening_performances() -> List<Performance> {
  [Performance { animal: :dragon, recording: dragon_dance() }]
}

pub fn read_arrangement(text: Str) -> Arrangement? { json.try_decode<Arrangement>(text) }

pub fn read_performances(text: Str) -> List<Performance>? {
  json.try_decode<List<Performance>>(text)
}

// Replaces or erases one animal's saved recording.
pub fn keep_recording(edit performances: List<Performance>, animal: Animal, latest: Recording?) {
  claim every kept: Performance {
    performances.has(kept)
      == if kept.animal == animal { latest == kept.recording } else { (old performances).has(kept) }
  }

  performances.retain(kept => kept.animal != animal)
  if latest is some(recording) { performances.push(Performance { animal, recording }) }
}

pub fn places_of(troupe: Troupe) -> List<Place> {
  troupe.on_stage().map(animal => {
    puppet = troupe.puppet(animal)
    Place { animal, rods: if puppet.recording is none { puppet.aim } else { none } }
  })
}

pub fn gather_troupe(places: [Place], performances: [Performance]) -> Troupe {
  // Each puppet gets its own saved recording, whether it's on stage or in the basket.
  claim every animal: Animal {
    if result.puppet(animal).recording is some(recording) {
      performances.has(Performance { animal, recording })
    } else {
      performances.all(kept => kept.animal != animal)
    }
  }

  var troupe = Troupe(animal => {
    first_frame = performances.first_where(kept => kept.animal == animal)?.recording.at(0)
    left_at = places.first_where(place => place.animal == animal)?.rods
    first_frame else left_at else entrance(animal)
  })

  for place in places { troupe.set_on_stage(place.animal, true) }
  for kept in performances { troupe.set_recording(kept.animal, kept.recording) }
  troupe
}

test "a saved recording reads back exactly" (kept: Performance) {
  read_back = json.decode<Performance>(json.encode(kept))
  expect gather_troupe([], [read_back]).puppet(kept.animal).recording == kept.recording
}
