// When a canvas is painted. Each of these goes on for as long as the `on.mount` that awaits it.
import browser
import ./pens { Pen, pen_of }

// For a picture that moves.
pub fn at_every_frame(paint: fn()) {
  loop {
    paint()
    _ = await Window.next_frame()
  }
}

// For a picture that doesn't.
pub fn now_and_after_wipes(canvas: HTMLCanvasElement, paint: fn(Pen)) {
  pen = pen_of(canvas) else return
  loop {
    painted_at = copy pens.wipes
    paint(pen)
    await until pens.wipes != painted_at

    // The canvases come back in a rush, and one painting will do for them all.
    _ = await Window.next_frame()
    pen.reset()
  }
}
