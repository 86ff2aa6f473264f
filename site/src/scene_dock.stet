// Keeps the playbill in the browser. Twelve long scenes are too much for local storage, so they're
// in its database. Each has a record to itself, so that neither another tab's save nor damage to
// another scene can lose it.
import storage
import ./rules/running_order { Label, max_scenes, running_order }
import ./rules/scene { Scene }

// Both are by the scene's id.
live scenes = storage.records<Scene>("scenes")
live labels = storage.records<Label>("labels")

pub live is_loading = @scenes.is_loading or @labels.is_loading
pub live is_unavailable = @scenes.is_unavailable or @labels.is_unavailable
pub live is_unsaved = @scenes.has_failed or @labels.has_failed
pub live damaged_count = @scenes.unreadable.size

pub live entries = if @is_loading { [] } else { running_order(@scenes.all.keys(), @labels.all) }
pub live is_full = @entries.size >= max_scenes
pub live glimpses = Map.of(@scenes.all.keys(), id => (copy id, @scenes.all[id].glimpse()))

pub fn scene_of(id: Str) -> Scene? { @scenes.all.get(id) }

pub fn save_scene(id: Str, take scene: Scene?) {
  if scene is some(latest) { @scenes.set(id, latest) } else { @scenes.remove(id) }
}

pub fn save_label(id: Str, take label: Label?) {
  if label is some(latest) { @labels.set(id, latest) } else { @labels.remove(id) }
}
