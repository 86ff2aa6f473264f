// Paints how much light the cotton lets through, where white is all of it.
import browser
import random
import ./pens { Pen }

pub fn paint_cloth(pen: Pen) {
  (width, height) = (pen.canvas.width, pen.canvas.height)
  aged = pen.create_radial_gradient(
    width / 2,
    height / 2,
    height / 3,
    width / 2,
    height / 2,
    width * 6 / 10,
  )
  aged.add_color_stop(0, "rgb(255 250 238)")
  aged.add_color_stop(1, "rgb(214 170 128)")
  pen.fill_style = aged
  pen.fill_rect(0, 0, width, height)

  // No two threads are quite as thick as each other.
  var loom = random.new(7)
  for x in 0..width by 2 {
    pen.fill_style = thread(loom.float())
    pen.fill_rect(x, 0, 1, height)
  }

  for y in 0..height by 2 {
    pen.fill_style = thread(loom.float())
    pen.fill_rect(0, y, width, 1)
  }
}

fn thread(thickness: F64) -> Text {
  "rgb(110 70 30 / {(thickness * thickness * 0.11).to_fixed(3)})"
}
