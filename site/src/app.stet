import widgets/toasts
import widgets/tooltips
import ./commands
import ./house
import ./views/backstage { Backstage }
import ./views/basket { Basket }
import ./views/focus
import ./views/marquee { Marquee }
import ./views/prompter { Prompter }
import ./views/puppet_panel { PuppetPanel }
import ./views/scene_cards { Playbill }
import ./views/screen { Screen }
import ./views/show_controls { ShowControls }

part claims

view Page() {
  // With the house lights down, the screen fills the window.
  var is_switched_off = false
  live are_lights_down = @is_switched_off or house.is_showing

  <main
    class="dark"
    class.lights-down={@are_lights_down}
    on.keydown={if focus.key_for_puppets(event) is some(key) { commands.press(key) }}
  >
    <Marquee
      are_lights_down={@are_lights_down}
      on.switch_lights={@is_switched_off = not @is_switched_off}
    />
    <div class="house">
      <Screen shows_rings={not @are_lights_down}/>
      if house.is_showing {
        <ShowControls/>
      } else {
        <Prompter are_lights_down={@are_lights_down}/>
      }
    </div>
    if not @are_lights_down {
      <Basket/>
      <PuppetPanel/>
      <Backstage/>
      <Playbill/>
    }
    <toasts.ToastList/>
    <tooltips.Tooltips/>
  </main>
}
