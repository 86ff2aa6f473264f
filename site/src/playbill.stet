// Keeping scenes, and changing the playbill.
import page
import widgets/toasts
import ./house
import ./motion/show { Act }
import ./recorder
import ./rules/running_order { Label, moved, rank_at_end }
import ./rules/scene { read_seconds }
import ./scene_dock { save_label, save_scene, scene_of }
import ./stage
import ./trunk
import ./undos

// During a take, scenes can't be kept, replaced, put on stage or played.
pub live is_stage_free = not scene_dock.is_loading and recorder.performer is none

// It's none if the scene has gone, which another tab may have done.
pub fn place_of(id: Str) -> Size? { scene_dock.entries.find_where(entry => entry.id == id) }

pub fn name_of(id: Str) -> Text {
  place = place_of(id) else return "The scene"
  scene_dock.entries[place].label.name(place)
}

pub fn keep() {
  if not @is_stage_free { return }
  place = scene_dock.entries.size
  if scene_dock.is_full {
    toasts.show("The playbill holds twelve scenes. Remove or replace one first.", kind: :warning)
    return
  }

  id = page.uuid()
  save_label(id, Label { rank: rank_at_end(scene_dock.entries, Clock.now().ms()) })
  save_scene(id, stage.as_scene())
  toasts.show("Scene {place + 1} is on the playbill below.", duration: 3s)
}

pub fn retitle(id: Str, title: Str) {
  place = place_of(id) else return
  save_label(id, Label { ..scene_dock.entries[place].label, title })
}

pub fn set_seconds(id: Str, typed: Str) {
  place = place_of(id) else return
  glimpse = scene_dock.glimpses.get(id) else return
  seconds = read_seconds(typed, glimpse.recorded_ticks) catch refusal {
    reason = match refusal {
      :not_seconds => "Seconds takes a whole number from 1 to 120, or can be left blank."
      :too_few(least) => "“{name_of(id)}” needs at least {least} seconds to play its recordings."
    }

    toasts.show(reason, kind: :warning)
    return
  }

  save_label(id, Label { ..scene_dock.entries[place].label, seconds })
}

pub fn move(id: Str, to: Int) {
  before = copy scene_dock.entries
  from = place_of(id) else return
  if not 0 <= to < before.size { return }
  for entry in moved(before, from, to) {
    if not before.has(entry) { save_label(entry.id, entry.label) }
  }
}

pub fn remove(id: Str) {
  removed = scene_of(id) else return
  label = copy scene_dock.entries[place_of(id) else return].label
  name = name_of(id)
  save_scene(id, none)
  save_label(id, none)
  undos.offer_for_remove(id, name, label, removed)
}

pub fn replace_by_stage(id: Str) {
  if not @is_stage_free { return }
  earlier = scene_of(id) else return
  later = stage.as_scene()
  save_scene(id, copy later)
  undos.offer_for_replace(id, name_of(id), earlier, later)
}

pub fn put_on_stage(id: Str) {
  if not @is_stage_free { return }
  scene = scene_of(id) else return
  earlier = copy stage.arrangement
  swaps = trunk.save_cast(scene)
  stage.rearrange(scene.arrangement)
  undos.offer_for_put_on_stage(name_of(id), earlier, swaps)
}

// The show has its own copy of the scenes, so nothing that's done to the playbill disturbs it.
pub fn play_from(first: Size) {
  if not @is_stage_free or first >= scene_dock.entries.size { return }
  acts = scene_dock.entries.map(entry => Act {
    name: name_of(entry.id),
    scene: scene_of(entry.id) else panic("a listed scene is missing"),
    seconds: entry.label.seconds,
  })

  house.start_show(acts, first)
}
