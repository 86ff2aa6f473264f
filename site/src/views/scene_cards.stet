// The playbill's panel, with a card for each scene.
import icons { Icon }
import extra/sortable { Sortable }
import ../playbill
import ../rules/recording { format_ticks, ticks_per_second }
import ../rules/running_order { Entry, max_scenes }
import ../rules/scene { running_time }
import ../scene_dock
import ./scene_picture { ScenePicture }
import ./single_press { SinglePress }
import ./title_field { TitleField }

pub view Playbill() {
  <section class="panel playbill" aria-label="Playbill" tabindex="-1">
    <header>
      <h2>"Playbill"</h2>
      <small class="muted">"{scene_dock.entries.size} of {max_scenes} scenes"</small>
    </header>
    <Troubles/>
    if not scene_dock.entries.is_empty() {
      <Sortable
        class="scenes"
        items={scene_dock.entries}
        id={entry => entry.id}
        name={entry => playbill.name_of(entry.id)}
        label="Scenes"
        flow={:across}
        by_handle_only
        on.move={playbill.move(value.id, value.to.index)}
      >
        view row(entry) { <Card entry={entry}/> }
      </Sortable>
    } else if not scene_dock.is_loading {
      <p class="muted">"There are no scenes yet. Set the stage, and press Keep scene."</p>
    }
  </section>
}

view Troubles() {
  if scene_dock.is_unsaved {
    <p class="alert danger" role="alert">
      "The playbill couldn’t be saved, so its latest changes will go when this page is closed."
    </p>
  } else if scene_dock.is_unavailable {
    <p class="alert danger" role="alert">"This browser wouldn’t open the saved playbill."</p>
  }

  if scene_dock.damaged_count > 0 {
    <p class="muted">"{scene_dock.damaged_count.with_noun("scene", "scenes")} couldn’t be read."</p>
  }
}

view Card(entry: Entry) {
  glimpse = scene_dock.glimpses.get(entry.id) else return
  place = playbill.place_of(entry.id) else return
  name = entry.label.name(place)
  length = running_time(glimpse.recorded_ticks, entry.label.seconds)

  <div class="scene">
    <div class="picture">
      <ScenePicture opening={glimpse.opening} name={name}/>
      if entry.label.seconds is some(asked) and asked * ticks_per_second < length {
        <span class="overrun">"Its recordings need more than {asked} s"</span>
      }
      <span class="length">"{format_ticks(length)} s"</span>
    </div>
    <TitleField entry={entry} place={place}/>
    <div class="line">
      <label>
        "Seconds"
        <input
          aria-label="Seconds for scene {place + 1}"
          inputmode="numeric"
          value={entry.label.seconds.map(asked => "{asked}") else ""}
          on.change={playbill.set_seconds(entry.id, value)}
        />
      </label>
      <button
        class="ghost icon small"
        aria-label="Move {name} earlier"
        data-tip="Earlier"
        disabled={place == 0}
        on.click={playbill.move(entry.id, place - 1)}
      >
        <Icon name={icons.chevron_left}/>
      </button>
      <button
        class="ghost icon small"
        aria-label="Move {name} later"
        data-tip="Later"
        disabled={place + 1 == scene_dock.entries.size}
        on.click={playbill.move(entry.id, place + 1)}
      >
        <Icon name={icons.chevron_right}/>
      </button>
    </div>
    <div class="cues">
      <SinglePress
        class="small"
        aria-label="Play from here: {name}"
        disabled={not playbill.is_stage_free}
        on.press={playbill.play_from(place)}
      >
        <Icon name={icons.play}/>"Play from here"
      </SinglePress>
      <SinglePress
        class="small"
        aria-label="Put {name} on stage"
        disabled={not playbill.is_stage_free}
        on.press={
          playbill.put_on_stage(entry.id)
          Window.scroll_into_view("screen")
        }
      >
        <Icon name={icons.theater}/>"Put on stage"
      </SinglePress>
      <SinglePress
        class="small"
        aria-label="Replace {name} by the stage"
        disabled={not playbill.is_stage_free}
        on.press={playbill.replace_by_stage(entry.id)}
      >
        <Icon name={icons.replace}/>"Replace"
      </SinglePress>
      <SinglePress class="small" aria-label="Remove {name}" on.press={playbill.remove(entry.id)}>
        <Icon name={icons.trash_2}/>"Remove"
      </SinglePress>
    </div>
  </div>
}
