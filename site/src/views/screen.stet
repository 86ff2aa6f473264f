import browser
import ../paint/screen { ScreenPainter }
import ../stage

pub view Screen() {
  <canvas
    id="screen"
    width={screen.width}
    height={screen.height}
    role="img"
    aria-label="The cotton screen, with {stage.theater.shadows().size.with_noun("shadow", "shadows")}"
    on.mount={await keep_painting(element)}
  ></canvas>
}

fn keep_painting(canvas: HTMLCanvasElement) {
  painter = ScreenPainter(canvas, stage.figures) else return
  loop {
    painter.paint(stage.theater)
    _ = await Window.next_frame()
  }
}
