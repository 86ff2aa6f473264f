import browser
import ../hands
import ../house
import ../paint/repaint
import ../paint/screen { ScreenPainter }
import ../rules/optics { screen_height, screen_width }
import ../rules/vector { Vector }
import ../stage
import ./timer { Timer }

pub view Screen(shows_rings: Bool) {
  var is_over_shadow = false
  live shadow_count = house.theater.shadows().size
  live has_rings = shows_rings

  fn animate_screen(canvas: HTMLCanvasElement) {
    var painter = ScreenPainter(canvas, stage.figures) else return
    await repaint.at_every_frame(() => {
      painter.paint(house.theater, house.scenery, brightness: house.brightness)
      if @has_rings { painter.ring_hands(house.theater) }
    })
  }

  <div class="proscenium">
    <canvas
      id="screen"
      width={screen.width}
      height={screen.height}
      role="img"
      aria-label="The cotton screen, with {@shadow_count.with_noun("shadow", "shadows")}"
      class.can-grab={@is_over_shadow}
      on.mount={await animate_screen(element)}
      on.pointerdown={if event.button == 0 { hands.grab(event.id, spot_under(event)) }}
      on.pointermove={
        spot = spot_under(event)
        @is_over_shadow = hands.drag(event.id, spot) or hands.grip_under(spot) is not none
      }
      on.pointerup={hands.let_go(event.id)}
      on.pointercancel={hands.let_go(event.id)}
      on.dblclick={
        if hands.grip_under(spot_under(event)) is some(grip) { house.turn_round(grip.animal) }
      }
      on.wheel={roll(event)}
    ></canvas>
    <div class="caption" role="status">{house.show?.caption() else ""}</div>
    if not house.is_showing { <Timer/> }
  </div>
}

fn spot_under(event: PointerEvent) -> Vector {
  Vector(
    (event.x / event.width - 0.5) * screen_width,
    (event.y / event.height - 0.5) * screen_height,
  )
}

// Away from the shadows, the wheel still scrolls the page.
fn roll(event: PointerEvent) {
  millimeters = (-event.dy / 2.0).round().to_int_clamped(-200, 200)
  if hands.push_back(spot_under(event), millimeters) { event.prevent_default() }
}
