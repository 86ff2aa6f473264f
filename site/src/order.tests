// Moving a scene along the playbill.
import test_tabs
import ./audience { keep_scene, open_theater, open_two_scenes, playbill_in }

with test_tabs

test "a blank title follows its scene's place when that's moved" {
  set_time_limit(120s)
  tab = open_two_scenes()
  tab.click(each("Move Scene 2 earlier", "Move The dragon comes later"))
  for _ in 0..2 {
    expect playbill_in(tab) == ["Scene 1, 5.0 s", "The dragon comes, 9.9 s"]
    expect tab.is_disabled("Move Scene 1 earlier")
      and tab.is_disabled("Move The dragon comes later")
    tab.reload()
  }
}

test "a scene can be moved by its handle, with the mouse, a finger or keys that work no puppet" {
  set_time_limit(120s)
  tab = open_theater()
  for title in ["A", "B", "C"] { keep_scene(tab, title: title) }
  stage_before = tab.stored(:local, "arrangement")
  tab.drag("Move A", "Move B")
  expect playbill_in(tab) == ["B, 9.9 s", "A, 9.9 s", "C, 9.9 s"]
  for handle in ["Move C", "Move B"] { tab.tap(handle) }
  expect playbill_in(tab) == ["C, 9.9 s", "B, 9.9 s", "A, 9.9 s"]
  tab.focus("Move C")
  for key in ["space", "right", "right", "space"] { tab.press(key) }
  expect playbill_in(tab) == ["B, 9.9 s", "A, 9.9 s", "C, 9.9 s"]
  expect tab.stored(:local, "arrangement") == stage_before
}
