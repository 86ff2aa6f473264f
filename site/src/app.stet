import widgets/toasts
import widgets/tooltips
import ./views/backstage { Backstage }
import ./views/basket { Basket }
import ./views/marquee { Marquee }
import ./views/prompter { Prompter }
import ./views/puppet_panel { PuppetPanel }
import ./views/screen { Screen }

view Page() {
  <main class="dark">
    <Marquee/>
    <div class="house">
      <Screen/>
      <Prompter/>
    </div>
    <Basket/>
    <PuppetPanel/>
    <Backstage/>
    <toasts.ToastList/>
    <tooltips.Tooltips/>
  </main>
}
