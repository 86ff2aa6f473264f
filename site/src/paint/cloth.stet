// Paints the cotton and its scenery, as a veil to lay over the light.
import browser
import random
import ../leather/scenery { Scenery }
import ../rules/optics { screen_width }
import ./pens { Pen }

pub fn paint_cloth(pen: Pen, scenery: Scenery) {
  pen.clear_rect(0, 0, pen.canvas.width, pen.canvas.height)
  weave(pen)
  pin_up(pen, scenery)
}

fn weave(pen: Pen) {
  (width, height) = (pen.canvas.width, pen.canvas.height)
  aged = pen.create_radial_gradient(
    width / 2,
    height / 2,
    height / 3,
    width / 2,
    height / 2,
    width * 6 / 10,
  )
  aged.add_color_stop(0, "rgb(90 30 0 / 0)")
  aged.add_color_stop(1, "rgb(90 30 0 / 0.36)")
  pen.fill_style = aged
  pen.fill_rect(0, 0, width, height)

  // No two threads are quite as thick as each other.
  var loom = random.new(7)
  for x in 0..width by 2 {
    pen.fill_style = thread(loom.float())
    pen.fill_rect(x, 0, 1, height)
  }

  for y in 0..height by 2 {
    pen.fill_style = thread(loom.float())
    pen.fill_rect(0, y, width, 1)
  }
}

fn thread(thickness: F64) -> Text {
  "rgb(90 45 10 / {(thickness * thickness * 0.11).to_fixed(3)})"
}

fn pin_up(pen: Pen, scenery: Scenery) {
  zoom = F64(pen.canvas.width) / screen_width
  pen.save()
  pen.set_transform(zoom, 0, 0, zoom, pen.canvas.width / 2, pen.canvas.height / 2)
  pen.fill_style = "rgb(24 8 8 / 0.86)"
  pen.fill(Path2D(scenery.cutouts().map(piece => piece.path()).join("")))
  pen.restore()
}
