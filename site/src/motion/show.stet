// Plays scenes one after another, in a theater of its own.
import ../leather/figure { Figure }
import ../rules/animal { Animal }
import ../rules/recording { ticks_per_second }
import ../rules/rods { Rods }
import ../rules/scene { Scene, running_time }
import ./theater { Theater }

const title_ticks = 2 * ticks_per_second
const fade_ticks = ticks_per_second
const lead_in_ticks = title_ticks + fade_ticks

pub data Act { name: Text, scene: Scene }

pub type Show {
  pub readonly acts: List<Act>,
  // Which act is on, and the time since its title went up. After the last, both stand still.
  pub readonly place: Size,
  pub readonly tick: Int = 0,
  pub readonly is_playing: Bool = true,
  pub readonly theater: Theater,
}

pub fn Show.new(figures: [Figure], take acts: List<Act>, first: Size) -> Show {
  require first < acts.size

  theater = set_in_the_dark(figures, acts[first].scene)
  Show { acts, place: first, theater }
}

fn set_in_the_dark(figures: [Figure], scene: Scene) -> Theater {
  Theater(figures, scene.troupe(), lamps: scene.arrangement.lamps.put_out())
}

pub fn Show.scene(self) -> read Scene { @acts[@place].scene }

// How long this act lasts, with its title and its fades.
fn Show.span(self) -> Int { lead_in_ticks + running_time(@theater.troupe) + fade_ticks }

pub fn Show.is_over(self) -> Bool { @tick == @span() }
fn Show.is_dark(self) -> Bool { @tick < title_ticks or @is_over() }

// What stands on the dark cloth. It's none while the lamps are lit.
pub fn Show.caption(self) -> Text? {
  if @is_over() { "The End" } else if @is_dark() { @acts[@place].name } else { none }
}

// How far the lamps have risen, from 0 to 1.
pub fn Show.brightness(self) -> F64 {
  F64(min(@tick - title_ticks, @span() - @tick).clamp(0, fade_ticks)) / F64(fade_ticks)
}

// How many ticks of the scene itself have been played.
pub fn Show.elapsed(self) -> Int {
  (@tick - lead_in_ticks).clamp(0, running_time(@theater.troupe))
}

pub fn Show.play_or_pause(edit self) { @is_playing = not @is_playing }

// Nothing moves in the dark, so the lamps rise on puppets at their first positions.
pub fn Show.steer(edit self, animal: Animal, aim: Rods) {
  if not @is_dark() { @theater.troupe.steer(animal, aim) }
}

// Runs one tick, and returns the speed of its hardest blow.
pub fn Show.advance(edit self, figures: [Figure]) -> ignorable F64 {
  if @is_playing and not @is_over() { @tick += 1 }
  if @is_over() and @place + 1 < @acts.size {
    @place += 1
    @tick = 0
    @theater = set_in_the_dark(figures, @scene())
    return 0.0
  }

  lamps = @scene().arrangement.lamps
  @theater.lamps = if @is_dark() { lamps.put_out() } else { lamps }

  // Left to itself the troupe would loop, so it plays only until it has caught up with the show.
  due = min(@tick - lead_in_ticks, @theater.troupe.length() - 1)
  @theater.troupe.set_playing(@theater.troupe.tick < due)
  @theater.advance()
}
