// The family's own stage, where scenes are made.
import ./animals/basket { cut_figure }
import ./leather/scenery { Scenery }
import ./motion/floor_plan { Prop }
import ./motion/theater { Theater }
import ./rules/animal { Animal }
import ./rules/keepsake { Arrangement, gather_troupe, places_of, recording_of }
import ./rules/lamps { Lamp, LampName }
import ./rules/rods { Rods }
import ./rules/scene { Scene }
import ./rules/vector { Vector }
import ./trunk

// In the order of `Animal.all`.
pub var figures = Animal.all.map(cut_figure)

pub var theater =
  unpack_theater(trunk.arrangement(), not Window.matches_media("(prefers-reduced-motion: reduce)"))

pub var scenery = trunk.arrangement().scenery

var last_chosen = Animal.hare

// The puppet that the controls act on. It's none only if the stage is empty.
pub live chosen: Animal? = if @theater.troupe.puppet(@last_chosen).is_on_stage {
  @last_chosen
} else {
  @theater.troupe.on_stage().first()
}

fn unpack_theater(kept: Arrangement, is_playing: Bool) -> Theater {
  var troupe = gather_troupe(kept.places, trunk.recordings())
  troupe.set_playing(is_playing)
  Theater(@figures, troupe, lamps: kept.lamps)
}

// Sets the stage afresh, and gives each puppet whichever recording is saved for it.
pub fn rearrange(latest: Arrangement) {
  if @theater.troupe.draft is not none { panic("that would lose a take") }
  @theater = unpack_theater(latest, @theater.troupe.is_playing)
  @scenery = latest.scenery
}

pub live arrangement = Arrangement {
  places: places_of(@theater.troupe),
  lamps: @theater.lamps,
  scenery: @scenery,
}

// It's only a few hundred bytes, and the page may be closed at any moment.
task save_each_change {
  restart on @arrangement

  trunk.save_arrangement(@arrangement)
}

pub fn as_scene() -> Scene { Scene(@theater.troupe, @theater.lamps, @scenery) }

// Brings the puppet on, if it's in the basket.
pub fn choose(animal: Animal) {
  @theater.troupe.set_on_stage(animal, true)
  @last_chosen = animal
}

pub fn put_away(animal: Animal) { @theater.troupe.set_on_stage(animal, false) }

pub fn steer(animal: Animal, aim: Rods) { @theater.troupe.steer(animal, aim) }

pub fn set_scenery(choice: Scenery) { @scenery = choice }
pub fn set_lamp(name: LampName, lamp: Lamp) { @theater.lamps.named(name) = lamp }
pub fn carry(prop: Prop, foot: Vector) { prop.carry_to(foot, edit @theater) }

pub live can_pause = @theater.troupe.length() > 0

pub fn play_or_pause() {
  if @can_pause { @theater.troupe.set_playing(not @theater.troupe.is_playing) }
}

pub fn start_recording(animal: Animal) { @theater.troupe.start_recording(animal) }
pub fn cancel_recording() { @theater.troupe.cancel_recording() }
pub fn finish_recording() -> Animal? { @theater.troupe.finish_recording() }

// Gives a puppet whichever recording is saved for it, or none.
pub fn load_recording(animal: Animal) {
  saved = recording_of(trunk.recordings(), animal)
  if saved != @theater.troupe.puppet(animal).recording {
    @theater.troupe.set_recording(animal, saved)
  }
}

// Runs one tick, and returns the speed of its hardest blow.
pub fn advance() -> F64 { @theater.advance() }
