// The field for a scene's title, which takes no more than fits.
import ../playbill
import ../rules/running_order { Entry, Label, fit_title }

pub view TitleField(entry: Entry, place: Size) {
  // An input can't wrap, but a title is still just one line of text.
  <textarea
    id="title-{entry.id}"
    class="title"
    rows="1"
    aria-label="Title of scene {place + 1}"
    placeholder={Label {}.name(place)}
    value={entry.label.title}
    on.keydown={if event.key == "Enter" { event.prevent_default() }}
    on.input={edit_title(entry, value, event)}
  ></textarea>
}

fn edit_title(entry: Entry, typed: Str, event: TextEvent) {
  (before, after) = fit_title(entry.label.title, typed, event.selection?.1 else 0)
  playbill.retitle(entry.id, before + after)

  // Rewriting the field sends the caret to its end. That waits while a word is being composed.
  if before + after != typed and not event.is_composing {
    Window.place_caret("title-{entry.id}", before)
  }
}
