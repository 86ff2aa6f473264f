import browser
import icons { Icon }
import ../motion/pose { Pose }
import ../paint/pens { Pen, dye_of }
import ../paint/repaint
import ../paint/stencils { Stencil }
import ../rules/animal { Animal }
import ../rules/rods { Rods }
import ../stage

pub view Basket() {
  <ul aria-label="Puppets" tabindex="-1">
    for animal in Animal.all { <Tile animal={animal}/> }
  </ul>
}

view Tile(animal: Animal) {
  live is_on_stage = stage.theater.troupe.puppet(animal).is_on_stage
  live is_recorded = stage.theater.troupe.follows_recording(animal)

  <li class.on-stage={@is_on_stage}>
    // The second half of a double click may land here, once Stop has brought the basket back.
    <button
      class="plain tile"
      aria-label={animal.title}
      aria-describedby="whereabouts-{animal.name}"
      aria-pressed={stage.chosen == animal}
      on.click={if event.click_count <= 1 { stage.choose(animal) }}
    >
      <canvas
        width="200"
        height="200"
        aria-hidden="true"
        on.mount={await repaint.now_and_after_wipes(element, pen => paint_portrait(pen, animal))}
      ></canvas>
      <strong>{animal.title}</strong>
      <small id="whereabouts-{animal.name}">{whereabouts(@is_on_stage, @is_recorded)}</small>
    </button>
    if @is_on_stage {
      <button
        class="ghost icon small put-away"
        aria-label="Put {animal.title} away"
        data-tip="Put away"
        on.click={stage.put_away(animal)}
      >
        <Icon name={icons.x}/>
      </button>
    }
  </li>
}

table whereabouts(is_on_stage: Bool, is_recorded: Bool) -> Str {
  false | false => "in the basket"
  false | true  => "in basket, recorded"
  true  | false => "on stage"
  true  | true  => "recorded"
}

fn paint_portrait(pen: Pen, animal: Animal) {
  figure = stage.figures[Int(animal)]
  pen.set_transform(0.33, 0, 0, 0.33, 116, 89)
  pen.fill_style = dye_of(animal)
  pen.fill(Stencil(figure).posed(Pose(figure, Rods { hand_x: 140, hand_y: 30 })))
}
