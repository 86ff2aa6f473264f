// What's kept of the stage from one evening to the next.
import json { Json }
import ../leather/scenery { Scenery }
import ./animal { Animal }
import ./lamps { Lamps }
import ./opening { dragon_dance, entrance }
import ./recording { Recording }
import ./rods { Rods }
import ./troupe { Troupe, interval_ticks }

// Where a puppet on stage was left. It's none if a recording, or its entrance, decides that.
pub data Place is Json { animal: Animal, rods: Rods? = none }

pub data Arrangement is Json {
  places: List<Place> = [Place { animal: :hare }, Place { animal: :dragon }],
  lamps: Lamps = Lamps {},
  scenery: Scenery = :forest,
}

pub data PuppetRecording is Json { animal: Animal, recording: Recording }

// A change to one puppet's own recording.
pub data Swap { animal: Animal, earlier: Recording?, later: Recording? }

pub fn opening_recordings() -> List<PuppetRecording> {
  [PuppetRecording { animal: :dragon, recording: dragon_dance() }]
}

// These two try the whole save first, which also keeps its type under the compiler's check of saved
// data. If that fails, they read it a part at a time.
pub fn read_arrangement(text: Str) -> Arrangement? {
  if json.try_decode<Arrangement>(text) is some(whole) { return whole }
  saved = json.parse(text) catch _ { return none }
  opening = Arrangement {}
  Arrangement {
    places: saved.at("places").decode<List<Place>>() catch _ { opening.places },
    lamps: saved.at("lamps").decode<Lamps>() catch _ { opening.lamps },
    scenery: saved.at("scenery").decode<Scenery>() catch _ { opening.scenery },
  }
}

// Reads each puppet's last good recording.
pub fn read_recordings(text: Str) -> List<PuppetRecording>? {
  good = json.try_decode<List<PuppetRecording>>(text) else try salvage_recordings(text)
  Animal.all.filter_map(animal => good.last_where(kept => kept.animal == animal))
}

// It's none if there's nothing but damage.
fn salvage_recordings(text: Str) -> List<PuppetRecording>? {
  entries = try json.try_decode<List<json.RawJson>>(text)
  good = entries.filter_map(entry => json.try_decode<PuppetRecording>(entry.text()))
  if good.is_empty() { none } else { good }
}

pub fn recording_of(recordings: [PuppetRecording], animal: Animal) -> Recording? {
  recordings.last_where(kept => kept.animal == animal)?.recording
}

// Replaces or erases one animal's saved recording, which should be `given_up`. Returns false if
// it's some other one.
pub fn keep_recording(
  edit recordings: List<PuppetRecording>,
  animal: Animal,
  given_up: Recording?,
  latest: Recording?,
) -> Bool {
  // No recording is lost but the one that was given up, whatever other tabs have saved.
  claim every kept in old recordings {
    recordings.has(kept) or (kept.animal == animal and given_up == kept.recording)
  }

  // Nothing else stops the change, and then the puppet has just the latest, and the rest their own.
  claim result == (old recordings).all(kept => kept.animal != animal or given_up == kept.recording)
  claim result or recordings == old recordings
  claim if result {
    every kept: PuppetRecording {
      recordings.has(kept)
        == if kept.animal == animal { latest == kept.recording } else { (old recordings).has(kept) }
    }
  }

  if recordings.any(kept => kept.animal == animal and given_up != kept.recording) { return false }
  recordings.retain(kept => kept.animal != animal)
  if latest is some(recording) { recordings.push(PuppetRecording { animal, recording }) }
  true
}

pub fn places_of(troupe: Troupe) -> List<Place> {
  troupe.on_stage().map(animal => {
    puppet = troupe.puppet(animal)
    Place { animal, rods: if puppet.recording is none { puppet.aim } else { none } }
  })
}

pub fn gather_troupe(places: [Place], recordings: [PuppetRecording]) -> Troupe {
  // Each puppet gets its own saved recording, whether it's on stage or in the basket.
  claim every animal: Animal {
    if result.puppet(animal).recording is some(recording) {
      recordings.has(PuppetRecording { animal, recording })
    } else {
      recordings.all(kept => kept.animal != animal)
    }
  }

  claim every animal: Animal {
    result.puppet(animal).recording == recording_of(recordings, animal)
  }

  // Just those with places are on stage, and the loop has yet to start.
  claim every animal: Animal {
    result.puppet(animal).is_on_stage == places.any(place => place.animal == animal)
  }

  claim result.draft is none and result.tick == -interval_ticks

  var troupe = Troupe(animal => {
    first_frame = recordings.first_where(kept => kept.animal == animal)?.recording.at(0)
    left_at = places.first_where(place => place.animal == animal)?.rods
    first_frame else left_at else entrance(animal)
  })

  for place in places { troupe.set_on_stage(place.animal, true) }
  for kept in recordings { troupe.set_recording(kept.animal, kept.recording) }
  troupe
}

test "a saved recording reads back exactly" (kept: PuppetRecording) {
  read_back = json.decode<PuppetRecording>(json.encode(kept))
  expect gather_troupe([], [read_back]).puppet(kept.animal).recording == kept.recording
}
