// Keeping scenes, and changing the playbill.
import page
import widgets/toasts
import ./recorder
import ./rules/running_order { Label, fit_title, max_scenes, rank_at_end }
import ./scene_dock { save_label, save_scene }
import ./stage

// During a take, scenes can't be kept, replaced, put on stage or played.
pub live is_stage_free = not scene_dock.is_loading and recorder.performer is none

pub fn keep() {
  if not @is_stage_free { return }
  place = scene_dock.entries.size
  if place >= max_scenes {
    toasts.show("The playbill holds twelve scenes. Remove or replace one first.", kind: :warning)
    return
  }

  id = page.uuid()
  save_label(id, Label { rank: rank_at_end(scene_dock.entries, Clock.now().ms()) })
  save_scene(id, stage.as_scene())
  toasts.show("Scene {place + 1} is on the playbill, below the puppets.", duration: 3s)
}

pub fn retitle(id: Str, typed: Str) {
  entry = scene_dock.entries.first_where(entry => entry.id == id) else return
  save_label(id, Label { ..entry.label, title: fit_title(typed) })
}
