// What's kept of a show from one evening to the next.
import json { Json }
import ../leather/scenery { Scenery }
import ./animal { Animal }
import ./lamps { Lamps }
import ./opening { dragon_dance, entrance }
import ./recording { Recording }
import ./rods { Rods }
import ./troupe { Troupe, interval_ticks }

// Where a puppet on stage was left. It's none if a recording, or its entrance, decides that.
pub data Place is Json { animal: Animal, rods: Rods? = none }

pub data Arrangement is Json {
  places: List<Place> = [Place { animal: :hare }, Place { animal: :dragon }],
  lamps: Lamps = Lamps {},
  scenery: Scenery = :forest,
}

pub data Performance is Json { animal: Animal, recording: Recording }

// A change to one puppet's own recording.
pub data Swap { animal: Animal, earlier: Recording?, later: Recording? }

pub fn opening_performances() -> List<Performance> {
  [Performance { animal: :dragon, recording: dragon_dance() }]
}

// These two try the whole save first, which also keeps its type under the compiler's check of saved
// data. If that fails, they read it a part at a time.
pub fn read_arrangement(text: Str) -> Arrangement? {
  if json.try_decode<Arrangement>(text) is some(whole) { return whole }
  saved = json.parse(text) catch _ { return none }
  opening = Arrangement {}
  Arrangement {
    places: saved.at("places").decode<List<Place>>() catch _ { opening.places },
    lamps: saved.at("lamps").decode<Lamps>() catch _ { opening.lamps },
    scenery: saved.at("scenery").decode<Scenery>() catch _ { opening.scenery },
  }
}

// Reads each puppet's last good recording.
pub fn read_performances(text: Str) -> List<Performance>? {
  good = json.try_decode<List<Performance>>(text) else try salvage_performances(text)
  Animal.all.filter_map(animal => good.last_where(kept => kept.animal == animal))
}

// It's none if there's nothing but damage.
fn salvage_performances(text: Str) -> List<Performance>? {
  entries = try json.try_decode<List<json.RawJson>>(text)
  good = entries.filter_map(entry => json.try_decode<Performance>(entry.text()))
  if good.is_empty() { none } else { good }
}

pub fn recording_of(performances: [Performance], animal: Animal) -> Recording? {
  performances.last_where(kept => kept.animal == animal)?.recording
}

// Replaces or erases one animal's saved recording, which should be `given_up`. Returns false if
// it's some other one.
pub fn keep_recording(
  edit performances: List<Performance>,
  animal: Animal,
  given_up: Recording?,
  latest: Recording?,
) -> Bool {
  // No recording is lost but the one that was given up, whatever other tabs have saved.
  claim every kept in old performances {
    performances.has(kept) or (kept.animal == animal and given_up == kept.recording)
  }

  // Nothing else stops the change, and then the puppet has just the latest, and the rest their own.
  claim result
    == (old performances).all(kept => kept.animal != animal or given_up == kept.recording)
  claim result or performances == old performances
  claim if result {
    every kept: Performance {
      performances.has(kept)
        == if kept.animal == animal {
          latest == kept.recording
        } else {
          (old performances).has(kept)
        }
    }
  }

  if performances.any(kept => kept.animal == animal and given_up != kept.recording) { return false }
  performances.retain(kept => kept.animal != animal)
  if latest is some(recording) { performances.push(Performance { animal, recording }) }
  true
}

pub fn places_of(troupe: Troupe) -> List<Place> {
  troupe.on_stage().map(animal => {
    puppet = troupe.puppet(animal)
    Place { animal, rods: if puppet.recording is none { puppet.aim } else { none } }
  })
}

pub fn gather_troupe(places: [Place], performances: [Performance]) -> Troupe {
  // Each puppet gets its own saved recording, whether it's on stage or in the basket.
  claim every animal: Animal {
    if result.puppet(animal).recording is some(recording) {
      performances.has(Performance { animal, recording })
    } else {
      performances.all(kept => kept.animal != animal)
    }
  }

  claim every animal: Animal {
    result.puppet(animal).recording == recording_of(performances, animal)
  }

  // Just those with places are on stage, and the performance has yet to start.
  claim every animal: Animal {
    result.puppet(animal).is_on_stage == places.any(place => place.animal == animal)
  }

  claim result.draft is none and result.tick == -interval_ticks

  var troupe = Troupe(animal => {
    first_frame = performances.first_where(kept => kept.animal == animal)?.recording.at(0)
    left_at = places.first_where(place => place.animal == animal)?.rods
    first_frame else left_at else entrance(animal)
  })

  for place in places { troupe.set_on_stage(place.animal, true) }
  for kept in performances { troupe.set_recording(kept.animal, kept.recording) }
  troupe
}

test "a saved recording reads back exactly" (kept: Performance) {
  read_back = json.decode<Performance>(json.encode(kept))
  expect gather_troupe([], [read_back]).puppet(kept.animal).recording == kept.recording
}
