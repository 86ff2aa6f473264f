// The buttons that take the prompter's place during a show.
import icons { Icon }
import ../house
import ../motion/show { Show }
import ../rules/recording { format_ticks }
import ./pause_button { PauseButton }
import ./puppet_panel { DimControls }

pub view ShowControls() {
  live is_playing = house.show?.is_playing == true
  live progress = house.show.map(progress_of) else ""

  <div class="prompter">
    <PauseButton is_playing={@is_playing}/>
    <button on.click={house.leave_show()}><Icon name={icons.square}/>"Stop"</button>
    <small class="progress" role="timer">{@progress}</small>
    <DimControls/>
  </div>
}

fn progress_of(show: Show) -> Text {
  (elapsed, length) = (format_ticks(show.elapsed()), format_ticks(show.length()))
  "Scene {show.place + 1} of {show.acts.size}: {elapsed} of {length} s"
}
