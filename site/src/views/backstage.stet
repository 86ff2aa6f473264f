import browser
import ../hands
import ../motion/floor_plan { Prop, prop_at }
import ../paint/backstage { paint_backstage }
import ../paint/pens { pen_of }
import ../paint/repaint
import ../paint/stencils { Stencil }
import ../rules/lamps { Glass, Lamp, LampName }
import ../rules/optics { max_across, max_lamp_depth, min_lamp_depth }
import ../rules/vector { Vector }
import ../stage

pub view Backstage() {
  <section class="panel backstage" aria-label="Backstage">
    <header>
      <h2>"Backstage"</h2>
      <small class="muted">"Drag a puppet or a lamp"</small>
    </header>
    <Floor/>
    for name in LampName.all { <LampControls name={name}/> }
  </section>
}

// `offset` leads from the pointer to the prop's foot.
data Carried { prop: Prop, offset: Vector }

view Floor() {
  var carried = Map<Int, Carried>()

  fn pick_up(event: PointerEvent) {
    prop = prop_at(stage.theater, point_under(event)) else return
    if prop is :puppet(animal) { hands.catch_hold(animal) }
    @carried[event.id] = Carried { prop, offset: prop.foot(stage.theater) - point_under(event) }
  }

  <canvas
    id="floor"
    width={floor_plan.width}
    height={floor_plan.height}
    role="img"
    aria-label="The lamps and the puppets, from above"
    on.mount={await animate_floor(element)}
    on.pointerdown={if event.button == 0 { pick_up(event) }}
    on.pointermove={
      if @carried.get(event.id) is some(held) {
        stage.carry(held.prop, point_under(event) + held.offset)
      }
    }
    on.pointerup={@carried.swap_remove(event.id)}
    on.pointercancel={@carried.swap_remove(event.id)}
  ></canvas>
}

fn point_under(event: PointerEvent) -> Vector {
  Vector(event.x, event.y) * (F64(floor_plan.width) / event.width)
}

fn animate_floor(canvas: HTMLCanvasElement) {
  pen = pen_of(canvas) else return
  stencils = stage.figures.map(figure => Stencil(figure))
  await repaint.at_every_frame(() => paint_backstage(pen, stencils, stage.theater, stage.chosen))
}

view LampControls(name: LampName) {
  live lamp = stage.theater.lamps.named(name)

  <div class="lamp" role="group" aria-label="{name.title} settings">
    <div class="wick">
      <label>
        <input
          type="checkbox"
          role="switch"
          checked={@lamp.is_lit}
          on.change={stage.set_lamp(name, Lamp { ..@lamp, is_lit: checked })}
        />
        {name.title}
      </label>
      for glass in Glass.all {
        <button
          class="plain glass"
          aria-label="{name.title}: {glass.name} glass"
          aria-pressed={@lamp.glass == glass}
          style.background-color="rgb({glass.red} {glass.green} {glass.blue})"
          on.click={stage.set_lamp(name, Lamp { ..@lamp, glass })}
        ></button>
      }
    </div>
    <div class="sliders">
      <span>"Left"</span>
      <input
        type="range"
        aria-label="{name.title} across"
        min={-max_across}
        max={max_across}
        step="10"
        value={Int(@lamp.flame.x)}
        on.input={stage.set_lamp(name, @lamp.moved_to(value, @lamp.flame.depth))}
      />
      <span>"Right"</span>
      <span>"Near"</span>
      <input
        type="range"
        aria-label="{name.title} distance"
        min={min_lamp_depth}
        max={max_lamp_depth}
        step="10"
        value={Int(@lamp.flame.depth)}
        on.input={stage.set_lamp(name, @lamp.moved_to(@lamp.flame.x, value))}
      />
      <span>"Far"</span>
    </div>
  </div>
}
