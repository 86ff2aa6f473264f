import widgets/toasts
import widgets/tooltips
import ./commands
import ./views/backstage { Backstage }
import ./views/basket { Basket }
import ./views/marquee { Marquee }
import ./views/prompter { Prompter }
import ./views/puppet_panel { PuppetPanel }
import ./views/screen { Screen }

view Page() {
  // With the house lights down, the screen fills the window.
  var are_lights_down = false

  <main class="dark" class.lights-down={@are_lights_down} on.keydown={commands.press(event)}>
    <Marquee are_lights_down={edit @are_lights_down}/>
    <div class="house">
      <Screen shows_rings={not @are_lights_down}/>
      <Prompter/>
    </div>
    if not @are_lights_down {
      <Basket/>
      <PuppetPanel/>
      <Backstage/>
    }
    <toasts.ToastList/>
    <tooltips.Tooltips/>
  </main>
}
