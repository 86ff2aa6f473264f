import widgets/toasts
import widgets/tooltips
import ./commands
import ./views/backstage { Backstage }
import ./views/basket { Basket }
import ./views/marquee { Marquee }
import ./views/prompter { Prompter }
import ./views/puppet_panel { PuppetPanel }
import ./views/screen { Screen }

view Page() {
  <main class="dark" on.keydown={commands.press(event)}>
    <Marquee/>
    <div class="house">
      <Screen/>
      <Prompter/>
    </div>
    <Basket/>
    <PuppetPanel/>
    <Backstage/>
    <toasts.ToastList/>
    <tooltips.Tooltips/>
  </main>
}
