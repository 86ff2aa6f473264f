// A scene is the stage as it was kept, with its own copies of its cast's recordings.
import json { Json }
import unicode
import ../leather/scenery { Scenery }
import ./animal { Animal }
import ./keepsake {
  Arrangement, Place, PuppetRecording, Swap, gather_troupe, places_of, recording_of,
}
import ./lamps { Lamps }
import ./promised
import ./recording { ticks_per_second }
import ./troupe { Troupe }

const unrecorded_ticks = 5 * ticks_per_second

pub data Scene { arrangement: Arrangement, recordings: List<PuppetRecording> }

// Saves still use an older word for the recordings.
pub Scene is Json { recordings as "performances" }

// Those in the basket are left out, and so are their recordings.
pub fn Scene.new(troupe: Troupe, lamps: Lamps, scenery: Scenery) -> Scene {
  claim result.arrangement.lamps == lamps and result.arrangement.scenery == scenery
  claim every animal: Animal {
    puppet = troupe.puppet(animal)
    result.casts(animal) == puppet.is_on_stage
      and recording_of(result.recordings, animal)
        == if puppet.is_on_stage { puppet.recording } else { none }
  }

  recordings = troupe.on_stage().filter_map(animal => {
    troupe.puppet(animal).recording.map(recording => PuppetRecording { animal, recording })
  })

  Scene { arrangement: Arrangement { places: places_of(troupe), lamps, scenery }, recordings }
}

// Its puppets, at their first positions.
pub fn Scene.troupe(self) -> Troupe { gather_troupe(@arrangement.places, @recordings) }

pub fn Scene.casts(self, animal: Animal) -> Bool {
  @arrangement.places.any(place => place.animal == animal)
}

// Gives its cast just the recordings that they have in it, or none. Everyone else keeps theirs.
pub fn Scene.hand_out(self, edit saved: List<PuppetRecording>) {
  claim every kept: PuppetRecording {
    saved.has(kept)
      == if @casts(kept.animal) { @recordings.has(kept) } else { (old saved).has(kept) }
  }

  saved.retain(kept => not @casts(kept.animal))
  saved.append(@recordings.filter(kept => @casts(kept.animal)))
}

// The recordings that `hand_out` would alter.
pub fn Scene.swaps_in(self, saved: [PuppetRecording]) -> List<Swap> {
  Animal.all.filter(animal => @casts(animal)).filter_map(animal => {
    (earlier, later) = (recording_of(saved, animal), recording_of(@recordings, animal))
    if earlier == later { none } else { Swap { animal, earlier, later } }
  })
}

// How long a scene is asked to play.
pub type Seconds = Int where 1 <= it <= 120

// How many ticks a scene lasts, without its title and its fades, if its longest recording has
// `recorded_ticks`.
pub fn running_time(recorded_ticks: Int, seconds: Seconds?) -> Int {
  claim if seconds is none {
    result == if recorded_ticks == 0 { promised.unrecorded_scene() } else { recorded_ticks }
  }

  // Whatever is asked for, no recording is cut short.
  claim if seconds is some(asked) { result == max(promised.ticks_in(asked), recorded_ticks) }

  if seconds is some(asked) { return max(asked * ticks_per_second, recorded_ticks) }
  if recorded_ticks == 0 { unrecorded_ticks } else { recorded_ticks }
}

pub type Refusal = not_seconds | too_few(least: Int)

// Reads what was typed for a scene's Seconds. It's none if that's blank.
pub fn read_seconds(typed: Str, recorded_ticks: Int) -> Seconds? {
  // A number that's taken is one that the scene will really last.
  claim if succeeds and result is some(taken) {
    running_time(recorded_ticks, taken) == promised.ticks_in(taken)
  }

  entry = unicode.trim(typed)
  if entry.is_empty() { return none }
  number = entry.parse_digits(10) else fail Refusal.not_seconds
  seconds = Seconds.of(number) else fail Refusal.not_seconds
  least = recorded_ticks.ceil_div(ticks_per_second)
  if seconds < least { fail Refusal.too_few(least) }
  seconds
}

// What the playbill shows of a scene, which is far smaller than its recordings.
pub data Glimpse { opening: Arrangement, recorded_ticks: Int }

pub fn Scene.glimpse(self) -> Glimpse {
  troupe = @troupe()
  places = troupe.on_stage().map(animal => Place { animal, rods: troupe.puppet(animal).rods })
  Glimpse { opening: Arrangement { ..@arrangement, places }, recorded_ticks: troupe.length() }
}
