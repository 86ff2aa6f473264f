// Plays scenes one after another, in a theater of its own.
import ../leather/figure { Figure }
import ../rules/animal { Animal }
import ../rules/keepsake { recording_of }
import ../rules/promised
import ../rules/recording { ticks_per_second }
import ../rules/rods { Rods }
import ../rules/scene { Scene, Seconds, running_time }
import ../rules/troupe { Troupe, interval_ticks }
import ./theater { Theater }

const title_ticks = 2 * ticks_per_second
const fade_ticks = ticks_per_second
const lead_in_ticks = title_ticks + fade_ticks

pub data Act { name: Text, scene: Scene, seconds: Seconds? = none }

pub type Show {
  pub readonly acts: List<Act>,
  // Which act is on, and the time since its title went up. After the last, both stand still.
  pub readonly place: Size,
  pub readonly tick: Int = 0,
  pub readonly is_playing: Bool = true,
  pub readonly theater: Theater,
}
  claim @place < @acts.size
  // An act takes no longer than its scene, with the lead-in and the fade.
  claim 0 <= @tick <= promised_span(running_time(@theater.troupe.length(), @acts[@place].seconds))
  // Just its cast is on stage, with its own recordings, and nothing is being recorded.
  claim is_cast_from(@theater.troupe, @acts[@place].scene)
  // The recordings keep in step with the show, and stay at their ends. A Troupe's own claim then
  // puts each recorded rod on that frame.
  claim @theater.troupe.tick
    == max(-interval_ticks, min(@tick - promised.lead_in(), @theater.troupe.length() - 1))
  // Playing changes no scene, and only the clock moves the show on.
  claim every method { @acts == old @acts }
  claim every method except [advance] { @place == old @place and @tick == old @tick }

spec fn promised_span(length: Int) -> Int { promised.lead_in() + length + promised.fade() }

spec fn is_cast_from(troupe: Troupe, scene: Scene) -> Bool {
  troupe.draft is none and every animal: Animal {
    troupe.puppet(animal).is_on_stage == scene.casts(animal)
      and troupe.puppet(animal).recording == recording_of(scene.recordings, animal)
  }
}

// A scene lasts just as long as its card says, which is worked out from its glimpse.
pub proof fn lasts_as_billed(show: Show) {
  spec act = show.acts[show.place]
  claim show.length() == running_time(act.scene.glimpse().recorded_ticks, act.seconds)
}

// However few its Seconds, a scene's time isn't up before its recordings are at their last frames.
pub proof fn cuts_nothing_short(show: Show) {
  spec troupe = show.theater.troupe
  claim if show.elapsed() == show.length() { troupe.tick == troupe.length() - 1 }
}

pub fn Show.new(figures: [Figure], take acts: List<Act>, first: Size) -> Show {
  require first < acts.size

  claim result.acts == old acts and result.place == first and result.tick == 0 and result.is_playing

  theater = set_in_the_dark(figures, acts[first].scene)
  Show { acts, place: first, theater }
}

fn set_in_the_dark(figures: [Figure], scene: Scene) -> Theater {
  Theater(figures, scene.troupe(), lamps: scene.arrangement.lamps.put_out())
}

pub fn Show.scene(self) -> read Scene { @acts[@place].scene }

// How long this act lasts, between the lamps' rise and their fade.
pub fn Show.length(self) -> Int {
  running_time(@theater.troupe.length(), @acts[@place].seconds)
}

// How long it lasts with its title and its fades.
fn Show.span(self) -> Int { lead_in_ticks + @length() + fade_ticks }

pub fn Show.is_over(self) -> Bool { @tick == @span() }
fn Show.is_dark(self) -> Bool { @tick < title_ticks or @is_over() }

// What stands on the dark cloth. It's none while the lamps are lit.
pub fn Show.caption(self) -> Text? {
  if @is_over() { "The End" } else if @is_dark() { @acts[@place].name } else { none }
}

// How far the lamps have risen, from 0 to 1.
pub fn Show.brightness(self) -> F64 {
  F64(min(@tick - title_ticks, @span() - @tick).clamp(0, fade_ticks)) / F64(fade_ticks)
}

// How many ticks of the scene itself have been played.
pub fn Show.elapsed(self) -> Int { (@tick - lead_in_ticks).clamp(0, @length()) }

pub fn Show.play_or_pause(edit self) { @is_playing = not @is_playing }

// Nothing moves in the dark, so the lamps rise on puppets at their first positions.
pub fn Show.steer(edit self, animal: Animal, aim: Rods) {
  if not @is_dark() { @theater.troupe.steer(animal, aim) }
}

// Runs one tick, and returns the speed of its hardest blow.
pub fn Show.advance(edit self, figures: [Figure]) -> ignorable F64 {
  // It goes on by just one tick, and from a scene's last to the next one's first. It stands still
  // only while it's paused, and once the last scene has ended.
  spec end = promised_span((old self).length())
  spec next = if old @is_playing { min(old @tick + 1, end) } else { old @tick }
  claim (@place, @tick)
    == if next == end and old @place + 1 < @acts.size {
      (old @place + 1, 0)
    } else {
      (old @place, next)
    }

  claim @is_playing == old @is_playing

  span = @span()
  tick = if @is_playing and not @is_over() { @tick + 1 } else { @tick }
  if tick == span and @place + 1 < @acts.size {
    @theater = set_in_the_dark(figures, @acts[@place + 1].scene)
    @place += 1
    @tick = 0
    return 0.0
  }

  lamps = @scene().arrangement.lamps
  @theater.lamps = if title_ticks <= tick < span { lamps } else { lamps.put_out() }
  @tick = tick

  // Left to itself the troupe would loop, so it plays only until it has caught up with the show.
  due = min(tick - lead_in_ticks, @theater.troupe.length() - 1)
  @theater.troupe.set_playing(@theater.troupe.tick < due)
  @theater.advance()
}
