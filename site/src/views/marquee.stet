import ../leather/scenery { Scenery }
import ../stage

pub view Marquee() {
  <header class="marquee">
    <h1>"Behind the Cotton Screen"</h1>
    <div class="row">
      <select aria-label="Scenery" value={stage.backdrop} on.change={stage.set_backdrop(value)}>
        for choice in Scenery.all { <option value={choice.name}>{choice.title}</option> }
      </select>
    </div>
  </header>
}
