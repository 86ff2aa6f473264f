import icons { Icon }
import ../house
import ../leather/scenery { Scenery }
import ../orchestra
import ../playbill
import ../scene_dock
import ../stage
import ./focus { KeySharingList }
import ./help { Help }
import ./single_press { SinglePress }

pub view Marquee(are_lights_down: Bool, on.switch_lights) {
  var shows_help = false

  <header class="marquee" class.beside={are_lights_down}>
    <h1>"Behind the Cotton Screen"</h1>
    <div class="row">
      if not are_lights_down {
        <SinglePress disabled={not playbill.is_stage_free} on.press={playbill.keep()}>
          <Icon name={icons.bookmark_plus}/>"Keep scene"
        </SinglePress>
        <SinglePress
          id="play-show"
          disabled={not playbill.is_stage_free or scene_dock.entries.is_empty()}
          on.press={playbill.play_from(0)}
        >
          <Icon name={icons.play}/>"Play show"
        </SinglePress>
      }
      if not house.is_showing {
        <KeySharingList
          aria-label="Scenery"
          value={stage.scenery}
          on.change={stage.set_scenery(value)}
        >
          for choice in Scenery.all { <option value={choice.name}>{choice.title}</option> }
        </KeySharingList>
      }
      <button class="ghost" aria-pressed={orchestra.is_on} on.click={orchestra.toggle()}>
        <Icon name={if orchestra.is_on { icons.volume_2 } else { icons.volume_x }}/>
        <span>"Sound"</span>
      </button>
      <button class="ghost" on.click={@shows_help = true}>
        <Icon name={icons.book_open}/><span>"Help"</span>
      </button>
      if not house.is_showing {
        <button on.click={on.switch_lights()}>
          <Icon name={if are_lights_down { icons.sun } else { icons.moon_star }}/>
          if are_lights_down { "Lights up" } else { "Lights down" }
        </button>
      }
    </div>
  </header>
  if @shows_help { <Help on.close={@shows_help = false}/> }
}
