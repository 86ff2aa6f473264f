// Who is on stage, where their rods are, and who is moving them: a person or a recording.
// The recordings on stage play together, over and over, and that's called the loop.
import ./animal { Animal, animal_count }
import ./promised
import ./recording { Recording, max_ticks, ticks_per_second }
import ./rods { Rods }

const count_in_ticks = 3 * ticks_per_second

// Between two plays, there's time for the performers to glide back to their first positions.
pub const interval_ticks = 45

// `aim` is where a person wants the rods to be. They follow it unless a recording has them.
pub data Puppet { is_on_stage: Bool, rods: Rods, aim: Rods, recording: Recording? = none }

// A recording that's being made. The puppet's old one is kept until this one is finished.
pub data Draft { animal: Animal, frames: List<Rods> = [] }

pub type Troupe {
  // In the order of `Animal.all`.
  pub readonly puppets: List<Puppet>,
  // The place in the loop, which is negative before it starts.
  pub readonly tick: Int = -interval_ticks,
  pub readonly is_playing: Bool = true,
  pub readonly draft: Draft? = none,
}
  claim @puppets.size == animal_count
  // A draft has one frame for each tick so far, so it stays in time with the other recordings.
  claim if @draft is some(draft) { draft.frames.size == max(0, @tick + 1) <= max_ticks }
  claim @draft is none or @is_playing
  // Once the loop has started, a recorded puppet's rods are just where they were recorded.
  claim every place, puppet in @puppets {
    @tick < 0 or is_drafting(@draft, place) or is_on_its_mark(puppet, @tick)
  }
  // Nothing changes a recording, except replacing or erasing it.
  claim every method except [finish_recording, set_recording] {
    every place in 0..animal_count { @puppets[place].recording == old @puppets[place].recording }
  }
  // Only a tick moves a rod. Anything else leaves the loop where it is, or starts it over.
  claim every method except [advance] {
    (@tick == old @tick or @tick < 0)
      and every place in 0..animal_count { @puppets[place].rods == old @puppets[place].rods }
  }
  // Nothing between two ticks alters the frames of a draft that goes on.
  claim every method except [advance, set_recording] {
    old @draft is none or @draft is none or @draft == old @draft
  }

spec fn is_on_its_mark(puppet: Puppet, tick: Int) -> Bool {
  recording = puppet.recording else return true
  puppet.rods == recording.frames[max(0, min(tick, recording.frames.size - 1))]
}

spec fn has_more_to_play(puppet: Puppet, tick: Int) -> Bool {
  puppet.is_on_stage and puppet.recording is some(recording) and tick + 1 < recording.frames.size
}

spec fn frames_on_stage(puppet: Puppet) -> Int {
  if puppet.is_on_stage and puppet.recording is some(recording) { recording.frames.size } else { 0 }
}

fn is_drafting(draft: Draft?, place: Int) -> Bool {
  // The claim about playback lets off whoever this names, so it mustn't name anyone else.
  claim every animal: Animal {
    if Int(animal) == place { result == (draft?.animal == animal) }
  }

  draft is some(made) and Int(made.animal) == place
}

// Everyone starts in the basket, with their rods at the place where they'll enter.
pub fn Troupe.new(entrance: fn(Animal) -> Rods) -> Troupe {
  puppets = Animal.all.map(animal => {
    rods = entrance(animal)
    Puppet { is_on_stage: false, rods, aim: rods }
  })

  Troupe { puppets }
}

pub fn Troupe.puppet(self, animal: Animal) -> read Puppet { @puppets[Int(animal)] }

pub fn Troupe.on_stage(self) -> List<Animal> {
  Animal.all.filter(animal => @puppet(animal).is_on_stage)
}

pub fn Troupe.follows_recording(self, animal: Animal) -> Bool {
  @puppet(animal).recording is not none and not is_drafting(@draft, Int(animal))
}

// The loop lasts as many ticks as the longest recording on stage.
pub fn Troupe.length(self) -> Int {
  claim every puppet in @puppets { frames_on_stage(puppet) <= result }
  claim @puppets.any(puppet => frames_on_stage(puppet) == result)

  var longest = 0
  for place, puppet in @puppets {
    invariant longest == 0 or @puppets[..place].any(earlier => frames_on_stage(earlier) == longest)

    if puppet.is_on_stage and puppet.recording is some(recording) {
      longest = max(longest, recording.frames.size)
    }
  }

  longest
}

pub fn Troupe.is_draft_full(self) -> Bool {
  @draft is some(draft) and draft.frames.size == max_ticks
}

// Putting a puppet away abandons a recording that's being made of it.
pub fn Troupe.set_on_stage(edit self, animal: Animal, is_on_stage: Bool) {
  claim every other: Animal {
    @puppet(other).is_on_stage
      == if other == animal { is_on_stage } else { old @puppet(other).is_on_stage }
  }

  claim if old @draft is some(made) {
    (@draft is none) == (made.animal == animal and not is_on_stage)
  }

  if not is_on_stage and is_drafting(@draft, Int(animal)) { @cancel_recording() }
  @puppets[Int(animal)].is_on_stage = is_on_stage
}

pub fn Troupe.steer(edit self, animal: Animal, aim: Rods) {
  if not @follows_recording(animal) { @puppets[Int(animal)].aim = aim }
}

// The loop can't be paused while it's being recorded.
pub fn Troupe.set_playing(edit self, is_playing: Bool) {
  @is_playing = is_playing or @draft is not none
}

pub fn Troupe.start_recording(edit self, animal: Animal) {
  claim if old @draft is none and @puppet(animal).is_on_stage {
    @draft == Draft { animal } and @tick == -promised.count_in()
  }

  if @draft is not none or not @puppet(animal).is_on_stage { return }
  @draft = Draft { animal }
  @tick = -count_in_ticks
  @is_playing = true
}

pub fn Troupe.cancel_recording(edit self) {
  if @draft is none { return }
  @draft = none
  @tick = -interval_ticks
}

// Returns whose recording was made. It's none if the count-in hadn't ended, and then nothing is
// lost.
pub fn Troupe.finish_recording(edit self) -> Animal? {
  claim (result is not none) == (old @draft is not none and old @tick >= 0)
  claim if result is some(animal) and old @draft is some(made) {
    animal == made.animal and @puppet(animal).recording is some(kept) and kept.frames == made.frames
  }

  claim every other: Animal {
    result == other or @puppet(other).recording == old @puppet(other).recording
  }

  draft = @draft.take() else return none
  @tick = -interval_ticks
  if draft.frames.is_empty() { return none }
  @puppets[Int(draft.animal)].recording = Recording(draft.frames)
  draft.animal
}

// Erases a puppet's recording, or gives it one that was made earlier. A new one starts the
// loop over, and with it any recording that's being made.
pub fn Troupe.set_recording(edit self, animal: Animal, take recording: Recording?) {
  claim @puppet(animal).recording == recording
  claim every other: Animal {
    other == animal or @puppet(other).recording == old @puppet(other).recording
  }

  // Erasing disturbs neither the loop nor a recording that's being made.
  claim if recording is none { @tick == old @tick and @draft == old @draft }

  if recording is not none {
    @tick = if @draft is none { -interval_ticks } else { -count_in_ticks }
    if edit @draft is some(draft) { draft.frames.clear() }
  }

  @puppets[Int(animal)].recording = recording
}

// Moves every rod on by one tick.
pub fn Troupe.advance(edit self) {
  // While it's playing, no frame of a recording on stage is skipped or cut off, even if another is
  // being made.
  claim every puppet in old @puppets {
    if old @is_playing and has_more_to_play(puppet, old @tick) { @tick == old @tick + 1 }
  }

  // It starts over once they've all ended, and stands still while it's paused.
  claim if old @is_playing and old @draft is none and old @tick >= 0 {
    (@tick < 0) == not (old @puppets).any(puppet => has_more_to_play(puppet, old @tick))
  }

  // The wait before the start is counted down a tick at a time.
  claim if old @is_playing and old @tick < -1 { @tick == old @tick + 1 }

  claim if not old @is_playing { @tick == old @tick }
  claim @is_playing == old @is_playing

  // A tick neither starts a take nor changes who is on stage.
  claim (@draft is none) == (old @draft is none)
  claim every place, before in old @puppets { @puppets[place].is_on_stage == before.is_on_stage }

  // Until it's thirty seconds long, a draft misses no tick. It keeps the frames that it has, and
  // after the count-in, gains the rods as they now are.
  claim if old @draft is some(before) {
    has_room = before.frames.size < promised.longest_take()
    @tick == old @tick + (if has_room { 1 } else { 0 })
      and @draft is some(after)
      and after.animal == before.animal
      and if has_room and @tick >= 0 {
        after.frames == before.frames + [@puppet(before.animal).rods]
      } else {
        after.frames == before.frames
      }
  }

  // Rods that no recording holds go where they're led, and the rest glide back between plays.
  claim every place, before in old @puppets {
    if before.recording is some(recording) and not is_drafting(@draft, place) {
      @tick >= 0 or @puppets[place].rods == before.rods.eased_toward(recording.frames[0])
    } else {
      @puppets[place].rods == before.rods.eased_toward(before.aim)
    }
  }

  tick = @next_tick()
  is_new_frame = tick > @tick and tick >= 0
  for place in 0..animal_count { @puppets[place].move(tick, is_drafting(@draft, place)) }

  @tick = tick
  if is_new_frame and edit @draft is some(draft) {
    draft.frames.push(@puppets[Int(draft.animal)].rods)
  }
}

fn Troupe.next_tick(self) -> Int {
  if not @is_playing or @is_draft_full() { return @tick }
  if @draft is none and @tick >= @length() - 1 { -interval_ticks } else { @tick + 1 }
}

fn Puppet.move(edit self, tick: Int, is_being_recorded: Bool) {
  if not is_being_recorded and @recording is some(recording) {
    @rods = if tick >= 0 { recording.at(tick) } else { @rods.eased_toward(recording.at(0)) }

    // If a person takes over, the puppet stays where the recording left it.
    @aim = @rods
  } else {
    @rods = @rods.eased_toward(@aim)
  }
}
