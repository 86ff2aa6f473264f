// The picture of a scene's opening, for its card.
import browser
import json
import ../motion/theater { Theater }
import ../paint/pens { Pen, spare_pen }
import ../paint/repaint
import ../paint/screen { ScreenPainter }
import ../rules/keepsake { Arrangement, gather_troupe }
import ../stage

const picture_width = 384
const picture_height = 216

pub view ScenePicture(opening: Arrangement, name: Str) {
  <canvas
    key={json.encode(opening)}
    width={picture_width}
    height={picture_height}
    role="img"
    aria-label="The opening of {name}"
    on.mount={await repaint.now_and_after_wipes(element, pen => paint_opening(pen, opening))}
  ></canvas>
}

// Each picture is painted on this full-size screen, and then shrunk.
data Easel { canvas: HTMLCanvasElement, painter: ScreenPainter }

var easel: Easel? = none

// No card can make it, since its wipes have to be counted after that card has gone.
task set_up_easel { @easel = new_easel() }

fn new_easel() -> Easel? {
  canvas = (try spare_pen(screen.width, screen.height)).canvas
  Easel { canvas, painter: try ScreenPainter(canvas, stage.figures) }
}

fn paint_opening(pen: Pen, opening: Arrangement) {
  edit spare = @easel else return
  theater = Theater(stage.figures, gather_troupe(opening.places, []), lamps: opening.lamps)
  spare.painter.paint(theater, opening.scenery)
  pen.image_smoothing_quality = :high
  pen.draw_image(spare.canvas, 0, 0, picture_width, picture_height)
}
