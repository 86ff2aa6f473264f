import icons { Icon }
import ../hands
import ../house
import ../recorder
import ../rules/animal { Animal }
import ../rules/optics { max_puppet_depth }
import ../rules/rods { half_turn }
import ../rules/shadows { Shadow }

pub view PuppetPanel() {
  <section class="panel puppet-panel" aria-label="The chosen puppet">
    if house.chosen is some(animal) {
      <RodControls animal={animal}/>
      <ShadowSizes animal={animal}/>
    } else {
      <p class="muted">"Nobody is on stage."</p>
    }
  </section>
}

view RodControls(animal: Animal) {
  live is_recorded = house.theater.troupe.follows_recording(animal)
  live aim = house.aim_of(animal)

  <header>
    <h2>{animal.title}</h2>
    <button class="small" disabled={@is_recorded} on.click={house.turn_round(animal)}>
      <Icon name={icons.arrow_left_right}/>"Turn round"
    </button>
  </header>
  <div class="sliders">
    <DepthSlider animal={animal}/>
    <span>"Face left"</span>
    <input
      type="range"
      aria-label="Turn"
      min="0"
      max={half_turn}
      step="5"
      disabled={@is_recorded}
      value={half_turn - @aim.turn}
      on.input={house.steer(animal, @aim.with_turn(half_turn - value))}
    />
    <span>"Face right"</span>
  </div>
}

// What's left of the panel when the lights are down.
pub view DimControls() {
  animal = house.chosen else return

  <div class="dim-controls">
    <button
      class="ghost"
      aria-label="{animal.title}: change puppets"
      data-tip="Change puppets"
      disabled={recorder.performer is not none}
      on.click={hands.catch_next()}
    >
      <Icon name={icons.hand}/>{animal.title}
    </button>
    <div class="sliders"><DepthSlider animal={animal}/></div>
  </div>
}

view DepthSlider(animal: Animal) {
  <span>"Screen"</span>
  <input
    type="range"
    aria-label="Distance from the screen"
    min="0"
    max={max_puppet_depth}
    step="10"
    disabled={house.theater.troupe.follows_recording(animal)}
    value={Int(house.aim_of(animal).depth)}
    on.input={hands.set_depth(animal, value)}
  />
  <span>"Lamps"</span>
}

view ShadowSizes(animal: Animal) {
  live lines = house.theater.shadows().filter(shadow => shadow.animal == animal).map(describe)

  <ul class="shadow-sizes muted">
    for place, line in @lines key place { <li>{line}</li> }
    if @lines.is_empty() { <li>"No light, so no shadow."</li> }
  </ul>
}

fn describe(shadow: Shadow) -> Text {
  size = shadow.projection.scale().to_fixed(1)
  blur = shadow.projection.blur().to_fixed(0)
  "{shadow.lamp.title}’s shadow: {size}× size, {blur} mm blur"
}
