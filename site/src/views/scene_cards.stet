import browser
import json
import ../motion/theater { Theater }
import ../paint/pens { spare_pen }
import ../paint/screen { ScreenPainter }
import ../playbill
import ../rules/keepsake { Arrangement }
import ../rules/running_order { Entry, Label, max_scenes }
import ../rules/scene { Scene }
import ../scene_dock
import ../stage
import ./prompter { seconds }

pub view Playbill() {
  <section class="panel playbill" aria-label="Playbill" tabindex="-1">
    <header>
      <h2>"Playbill"</h2>
      <small class="muted">"{scene_dock.entries.size} of {max_scenes} scenes"</small>
    </header>
    <Troubles/>
    if not scene_dock.entries.is_empty() {
      <ul class="scenes">
        for entry in scene_dock.entries { <li><Card entry={entry}/></li> }
      </ul>
    } else if not scene_dock.is_loading {
      <p class="muted">"There are no scenes yet. Set the stage, and press Keep scene."</p>
    }
  </section>
}

view Troubles() {
  if scene_dock.is_unsaved {
    <p class="alert danger" role="alert">
      "The playbill couldn’t be saved, so its latest changes will go when this page is closed."
    </p>
  } else if scene_dock.is_unavailable {
    <p class="alert danger" role="alert">"This browser wouldn’t open the saved playbill."</p>
  }

  if scene_dock.damaged_count > 0 {
    <p class="muted">"{scene_dock.damaged_count.with_noun("scene", "scenes")} couldn’t be read."</p>
  }
}

view Card(entry: Entry) {
  glimpse = scene_dock.glimpses.get(entry.id) else return
  place = scene_dock.entries.find_where(other => other.id == entry.id) else return

  <div class="scene">
    <div class="picture">
      <Picture opening={glimpse.opening} name={entry.label.name(place)}/>
      <span class="length">"{seconds(glimpse.ticks)} s"</span>
    </div>
    <input
      aria-label="Title of scene {place + 1}"
      placeholder={Label {}.name(place)}
      value={entry.label.title}
      on.input={playbill.retitle(entry.id, value)}
    />
  </div>
}

const picture_width = 384
const picture_height = 216

view Picture(opening: Arrangement, name: Str) {
  <canvas
    key={json.encode(opening)}
    width={picture_width}
    height={picture_height}
    role="img"
    aria-label="The opening of {name}"
    on.mount={paint_opening(element, opening)}
  ></canvas>
}

// Each picture is painted on this full-size screen, and then shrunk.
data Easel { canvas: HTMLCanvasElement, painter: ScreenPainter }

var easel: Easel? = none

fn new_easel() -> Easel? {
  canvas = (try spare_pen(screen.width, screen.height)).canvas
  Easel { canvas, painter: try ScreenPainter(canvas, stage.figures) }
}

fn paint_opening(canvas: HTMLCanvasElement, opening: Arrangement) {
  pen = canvas.get_context("2d") else return
  if @easel is none { @easel = new_easel() }
  edit spare = @easel else return
  still = Scene { arrangement: opening, performances: [] }
  theater = Theater(stage.figures, still.troupe(), lamps: opening.lamps)
  spare.painter.paint(theater, opening.scenery)
  pen.image_smoothing_quality = :high
  pen.draw_image(spare.canvas, 0, 0, picture_width, picture_height)
}
