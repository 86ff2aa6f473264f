// What the audience has in front of it, and the clock that runs that. It's the show if one is on,
// and otherwise the stage, which stands still until the show is left.
import ./motion/show { Act, Show }
import ./motion/theater { Theater }
import ./orchestra
import ./rules/animal { Animal }
import ./rules/recording { ticks_per_second }
import ./rules/rods { Rods }
import ./stage

// A hidden tab gets no frames, so a long gap counts as a short one.
const longest_frame_ms = 250.0

pub var show: Show? = none
pub live is_showing = @show is not none

pub live theater: Theater = @show?.theater else stage.theater
pub live scenery = @show?.scene().arrangement.scenery else stage.scenery
pub live brightness = @show?.brightness() else 1.0

var last_caught: Animal? = none

// Whom the controls can be given to. In a show, there's nothing to do with a recorded puppet.
pub live choices = @theater.troupe.on_stage().filter(animal => {
  not @is_showing or not @theater.troupe.follows_recording(animal)
})

pub live chosen: Animal? = if @is_showing {
  @choices.first_where(animal => animal == @last_caught) else @choices.first()
} else {
  stage.chosen
}

pub fn choose_in_show(animal: Animal) {
  if @choices.has(animal) { @last_caught = animal }
}

pub fn start_show(take acts: List<Act>, first: Size) {
  @show = Show(stage.figures, acts, first)
  @last_caught = stage.chosen
}

pub fn leave_show() {
  @show = none
  Window.focus("play-show")
}

pub fn aim_of(animal: Animal) -> Rods { @theater.troupe.puppet(animal).aim }
pub fn turn_round(animal: Animal) { steer(animal, aim_of(animal).turned_round()) }

pub fn steer(animal: Animal, aim: Rods) {
  claim if old @show is not none { stage.steer never called }

  if edit @show is some(on) { on.steer(animal, aim) } else { stage.steer(animal, aim) }
}

pub fn play_or_pause() {
  claim if old @show is not none { stage.play_or_pause never called }

  if edit @show is some(on) { on.play_or_pause() } else { stage.play_or_pause() }
}

fn advance() -> F64 {
  claim if old @show is not none { stage.advance never called }

  if edit @show is some(on) { on.advance(stage.figures) } else { stage.advance() }
}

// Ticks come at one rate on every device, so a recording always plays at the speed it was made.
task keep_time {
  var last_frame = await Window.next_frame(), ticks_due = 0.0
  loop {
    now = await Window.next_frame()
    ticks_due += min(now - last_frame, longest_frame_ms) * F64(ticks_per_second) / 1000.0
    last_frame = now
    while ticks_due > 0.5 {
      orchestra.clack(advance())
      ticks_due -= 1.0
    }
  }
}
