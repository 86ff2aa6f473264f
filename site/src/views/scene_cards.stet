import browser
import icons { Icon }
import json
import extra/sortable { Sortable }
import ../motion/theater { Theater }
import ../paint/pens { Pen, keep_painted, spare_pen }
import ../paint/screen { ScreenPainter }
import ../playbill
import ../rules/keepsake { Arrangement }
import ../rules/recording { format_ticks, ticks_per_second }
import ../rules/running_order { Entry, Label, fit_title, max_scenes }
import ../rules/scene { Scene, running_time }
import ../scene_dock
import ../stage
import ./single_press { SinglePress }

pub view Playbill() {
  <section class="panel playbill" aria-label="Playbill" tabindex="-1">
    <header>
      <h2>"Playbill"</h2>
      <small class="muted">"{scene_dock.entries.size} of {max_scenes} scenes"</small>
    </header>
    <Troubles/>
    if not scene_dock.entries.is_empty() {
      <Sortable
        class="scenes"
        items={scene_dock.entries}
        id={entry => entry.id}
        name={entry => playbill.name_of(entry.id)}
        label="Scenes"
        flow={:across}
        by_handle_only
        on.move={playbill.move(value.id, value.to.index)}
      >
        view row(entry) { <Card entry={entry}/> }
      </Sortable>
    } else if not scene_dock.is_loading {
      <p class="muted">"There are no scenes yet. Set the stage, and press Keep scene."</p>
    }
  </section>
}

view Troubles() {
  if scene_dock.is_unsaved {
    <p class="alert danger" role="alert">
      "The playbill couldn’t be saved, so its latest changes will go when this page is closed."
    </p>
  } else if scene_dock.is_unavailable {
    <p class="alert danger" role="alert">"This browser wouldn’t open the saved playbill."</p>
  }

  if scene_dock.damaged_count > 0 {
    <p class="muted">"{scene_dock.damaged_count.with_noun("scene", "scenes")} couldn’t be read."</p>
  }
}

view Card(entry: Entry) {
  glimpse = scene_dock.glimpses.get(entry.id) else return
  place = playbill.place_of(entry.id) else return
  name = entry.label.name(place)
  length = running_time(glimpse.recorded_ticks, entry.label.seconds)

  <div class="scene">
    <div class="picture">
      <Picture opening={glimpse.opening} name={name}/>
      if entry.label.seconds is some(asked) and asked * ticks_per_second < length {
        <span class="overrun">"Its recordings need more than {asked} s"</span>
      }
      <span class="length">"{format_ticks(length)} s"</span>
    </div>
    // An input can't wrap, but a title is still just one line of text.
    <textarea
      id="title-{entry.id}"
      class="title"
      rows="1"
      aria-label="Title of scene {place + 1}"
      placeholder={Label {}.name(place)}
      value={entry.label.title}
      on.keydown={if event.key == "Enter" { event.prevent_default() }}
      on.input={edit_title(entry, value, event)}
    ></textarea>
    <div class="line">
      <label>
        "Seconds"
        <input
          aria-label="Seconds for scene {place + 1}"
          inputmode="numeric"
          value={entry.label.seconds.map(asked => "{asked}") else ""}
          on.change={playbill.set_seconds(entry.id, value)}
        />
      </label>
      <button
        class="ghost icon small"
        aria-label="Move {name} earlier"
        data-tip="Earlier"
        disabled={place == 0}
        on.click={playbill.move(entry.id, place - 1)}
      >
        <Icon name={icons.chevron_left}/>
      </button>
      <button
        class="ghost icon small"
        aria-label="Move {name} later"
        data-tip="Later"
        disabled={place + 1 == scene_dock.entries.size}
        on.click={playbill.move(entry.id, place + 1)}
      >
        <Icon name={icons.chevron_right}/>
      </button>
    </div>
    <div class="cues">
      <SinglePress
        class="small"
        aria-label="Play from here: {name}"
        disabled={not playbill.is_stage_free}
        on.press={playbill.play_from(place)}
      >
        <Icon name={icons.play}/>"Play from here"
      </SinglePress>
      <SinglePress
        class="small"
        aria-label="Put {name} on stage"
        disabled={not playbill.is_stage_free}
        on.press={
          playbill.put_on_stage(entry.id)
          Window.scroll_into_view("screen")
        }
      >
        <Icon name={icons.theater}/>"Put on stage"
      </SinglePress>
      <SinglePress
        class="small"
        aria-label="Replace {name} by the stage"
        disabled={not playbill.is_stage_free}
        on.press={playbill.replace_by_stage(entry.id)}
      >
        <Icon name={icons.replace}/>"Replace"
      </SinglePress>
      <SinglePress class="small" aria-label="Remove {name}" on.press={playbill.remove(entry.id)}>
        <Icon name={icons.trash_2}/>"Remove"
      </SinglePress>
    </div>
  </div>
}

fn edit_title(entry: Entry, typed: Str, event: TextEvent) {
  (before, after) = fit_title(entry.label.title, typed, event.selection?.1 else 0)
  playbill.retitle(entry.id, before + after)

  // Rewriting the field sends the caret to its end. That waits while a word is being composed.
  if before + after != typed and not event.is_composing {
    Window.place_caret("title-{entry.id}", before)
  }
}

const picture_width = 384
const picture_height = 216

view Picture(opening: Arrangement, name: Str) {
  <canvas
    key={json.encode(opening)}
    width={picture_width}
    height={picture_height}
    role="img"
    aria-label="The opening of {name}"
    on.mount={await keep_painted(element, pen => paint_opening(pen, opening))}
  ></canvas>
}

// Each picture is painted on this full-size screen, and then shrunk.
data Easel { canvas: HTMLCanvasElement, painter: ScreenPainter }

var easel: Easel? = none

// No card can make it, since its wipes have to be counted after that card has gone.
task set_up_easel { @easel = new_easel() }

fn new_easel() -> Easel? {
  canvas = (try spare_pen(screen.width, screen.height)).canvas
  Easel { canvas, painter: try ScreenPainter(canvas, stage.figures) }
}

fn paint_opening(pen: Pen, opening: Arrangement) {
  edit spare = @easel else return
  still = Scene { arrangement: opening, recordings: [] }
  theater = Theater(stage.figures, still.troupe(), lamps: opening.lamps)
  spare.painter.paint(theater, opening.scenery)
  pen.image_smoothing_quality = :high
  pen.draw_image(spare.canvas, 0, 0, picture_width, picture_height)
}
