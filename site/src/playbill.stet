// Keeping scenes, and changing the playbill.
import page
import widgets/toasts
import ./recorder
import ./rules/running_order { Label, fit_title, max_scenes, moved, rank_at_end }
import ./scene_dock { save_label, save_scene }
import ./stage

// During a take, scenes can't be kept, replaced, put on stage or played.
pub live is_stage_free = not scene_dock.is_loading and recorder.performer is none

// It's none if the scene has gone, which another tab may have done.
pub fn place_of(id: Str) -> Size? { scene_dock.entries.find_where(entry => entry.id == id) }

pub fn name_of(id: Str) -> Text {
  place = place_of(id) else return "The scene"
  scene_dock.entries[place].label.name(place)
}

pub fn keep() {
  if not @is_stage_free { return }
  place = scene_dock.entries.size
  if place >= max_scenes {
    toasts.show("The playbill holds twelve scenes. Remove or replace one first.", kind: :warning)
    return
  }

  id = page.uuid()
  save_label(id, Label { rank: rank_at_end(scene_dock.entries, Clock.now().ms()) })
  save_scene(id, stage.as_scene())
  toasts.show("Scene {place + 1} is on the playbill, below the puppets.", duration: 3s)
}

pub fn retitle(id: Str, typed: Str) {
  place = place_of(id) else return
  save_label(id, Label { ..scene_dock.entries[place].label, title: fit_title(typed) })
}

pub fn move(id: Str, to: Int) {
  before = copy scene_dock.entries
  from = place_of(id) else return
  if not 0 <= to < before.size { return }
  for entry in moved(before, from, to) {
    if not before.has(entry) { save_label(entry.id, entry.label) }
  }
}
