// The playbill as it's saved: old saves, damage, full storage and other tabs.
import json
import test_tabs { css, wait }
import ./audience {
  caption, cast_in, expect_caption_after, fox_scene, keep_scene, open_first_visit, open_playbill,
  open_theater, playbill_in, red_in_picture, saved_in, undo, wait_for_steady_clock,
}
import ./rules/animal { Animal }
import ./rules/keepsake { Arrangement, Place, PuppetRecording }
import ./rules/lamps { Lamps }
import ./rules/recording { Recording }
import ./rules/rods { Rods }
import ./rules/scene { Scene, opening_scene }

with test_tabs

// It's all written out, so that no change to a type can change the test with it.
test "a saved stage, recordings and playbill open as they were, and are saved in the same words" {
  set_time_limit(120s)
  rods = `{"x":330,"y":20,"depth":610,"turn":180,"hand_x":170,"hand_y":-4}`
  stage_text = `{"places":[{"animal":"fox"},{"animal":"hare","rods":`
    + rods
    + `}],`
    + `"lamps":{"brass":{"flame":{"x":-140,"depth":1050},"glass":"rose","is_lit":true},`
    + `"silver":{"flame":{"x":140,"depth":1200},"glass":"moon","is_lit":false}},"scenery":"sea"}`
  recordings_text =
    `[{"animal":"fox","recording":{"frames":[` + List.filled(6, rods).join(",") + `]}}]`
  scene_text = `{"arrangement":` + stage_text + `,"performances":` + recordings_text + `}`

  tab = open_first_visit()
  tab.store(:local, "arrangement", stage_text)
  tab.store(:local, "performances", recordings_text)
  tab.store_file("scenes/a", scene_text)
  tab.store_file("labels/a", `{"title":"Dusk","rank":1799000000000,"seconds":7}`)
  tab.store_file("scenes/b", scene_text)
  tab.store_file("labels/b", `{"title":"Dawn","rank":1799000009000}`)
  tab.reload()
  expect playbill_in(tab) == ["Dusk, 7.0 s", "Dawn, 0.1 s"]
  expect cast_in(tab) == ["Fox recorded", "Hare on stage"]
  expect tab.value("Scenery") == "sea" and tab.value("Distance from the screen") == "610"

  for button in ["Fox", "Erase Fox’s recording", "Put Dusk on stage", "Remove Dawn"] {
    tab.press_in(button, "enter")
  }

  for key in ["f8", "enter"] { tab.press(key) }  // That undoes the removal.
  expect tab.stored(:local, "arrangement") == stage_text
  expect tab.stored(:local, "performances") == recordings_text
  expect tab.stored_file("scenes/b")?.text() == scene_text
}

test "a playbill that was saved before there were Seconds plays as it did" {
  set_time_limit(180s)
  tab = open_first_visit()
  tab.store_file("scenes/b", json.encode(opening_scene(scenery: :bare)))
  tab.store_file("labels/b", `{"title":"The dragon comes","rank":1799000000000}`)
  tab.store_file("scenes/a", `{"arrangement":{"places":[{"animal":"hare"}]},"performances":[]}`)
  tab.store_file("labels/a", `{"title":"","rank":1799000009000}`)
  tab.reload()
  expect playbill_in(tab) == ["The dragon comes, 9.9 s", "Scene 2, 5.0 s"]
  expect [1, 2].map(number => tab.value("Seconds for scene {number}")) == ["", ""]
  tab.set_frame_rate(10)
  wait_for_steady_clock()
  tab.click("Play show")
  expect_caption_after(tab, 22.9s, "The End")
}

test "a damaged scene costs only itself, and a damaged label only its title and place" {
  set_time_limit(120s)
  tab = open_theater()
  keep_scene(tab, title: "Sound")
  bare = `{"arrangement":{"places":[]},"performances":[]}`
  tab.store_file("scenes/cut", bare.first_bytes(20))
  tab.store_file("scenes/wolf", bare.replace("[]}", `[{"animal":"wolf"}]}`))
  tab.store_file("scenes/whole", bare)
  tab.store_file("labels/whole", `{"title":7}`)
  tab.reload()
  expect playbill_in(tab) == ["Scene 1, 5.0 s", "Sound, 9.9 s"]
  expect tab.is_visible("2 scenes couldn’t be read.")
  keep_scene(tab)
  expect playbill_in(tab) == ["Scene 1, 5.0 s", "Sound, 9.9 s", "Scene 3, 9.9 s"]
}

test "the page says if the playbill couldn't be saved, and saves it with the next change" {
  set_time_limit(120s)
  tab = open_theater()
  tab.set_storage_full(true)
  tab.click("Keep scene")
  expect tab.has_text(css(".playbill"), "The playbill couldn’t be saved")
  tab.set_storage_full(false)
  tab.click("Keep scene")
  expect not tab.has_text(css(".playbill"), "The playbill couldn’t be saved")
  tab.reload()
  expect playbill_in(tab) == ["Scene 1, 9.9 s", "Scene 2, 9.9 s"]
}

// Six recordings of 30 seconds, whose numbers are as long as they can be. The lamps are out, since
// painting twelve shadows for seven minutes takes a test too long.
fn longest_scene(number: Int) -> Scene {
  recordings = Animal.all.map(animal => {
    frames = List.filled_by(1800, tick => Rods {
      x: -100 - tick % 700,
      y: -100 - number * 6 - Int(animal),
      depth: 100 + tick / 10,
      turn: 180,
      hand_x: -100,
      hand_y: -100 - tick % 30,
    })

    PuppetRecording { animal, recording: Recording(frames) }
  })

  places = Animal.all.map(animal => Place { animal })
  Scene {
    arrangement: Arrangement { places, lamps: Lamps {}.put_out(), scenery: :bare },
    recordings,
  }
}

test "twelve of the longest scenes are kept whole, leave room for a take, and play for 408 s" {
  set_time_limit(10m)
  tab = open_first_visit()
  for number in 0..12 {
    scene = longest_scene(number)
    tab.store(:local, "arrangement", json.encode(scene.arrangement))
    tab.store(:local, "performances", json.encode(scene.recordings))
    tab.reload()
    expect playbill_in(tab).size == number
    tab.click("Keep scene")
  }

  tab.click("Keep scene")
  expect tab.is_visible("The playbill holds twelve scenes. Remove or replace one first.")
  tab.reload()
  expect playbill_in(tab) == List.filled_by(12, place => "Scene {place + 1}, 30.0 s")

  // A scene that's put on stage is saved as its cast's own recordings, where it can be read.
  for number in 0..12 {
    tab.press_in("Put Scene {number + 1} on stage", "enter")
    expect saved_in(tab) == longest_scene(number).recordings
  }

  tab.reload()
  tab.set_frame_rate(4)
  wait(0.5s)
  tab.click("Record Hare")
  wait(4s)
  tab.click("Finish")
  tab.reload()
  expect saved_in(tab).map(kept => kept.recording.frames.size) == [1800, 61, 1800, 1800, 1800, 1800]

  expect playbill_in(tab).size == 12
  wait(0.5s)
  tab.click("Play show")
  wait(407.75s)
  expect caption(tab) == ""
  wait(0.25s)
  expect caption(tab) == "The End"
}

test "scenes that are kept in two tabs are all there, in the order that they were kept" {
  set_time_limit(120s)
  (first, second) = (open_first_visit(), open_first_visit())
  keep_scene(first)
  second.type("Scenery", "Palace")
  keep_scene(second)
  for tab in [first, second] {
    tab.reload()
    expect playbill_in(tab) == ["Scene 1, 9.9 s", "Scene 2, 9.9 s"]

    // The wood has open sky here, and the palace has its arch.
    expect red_in_picture(tab, "Scene 1", 200, -420) > 150
    expect red_in_picture(tab, "Scene 2", 200, -420) < 90
  }
}

test "two tabs that take turns at the playbill keep each other's work" {
  set_time_limit(120s)
  first = open_playbill([fox_scene(1), fox_scene(2), fox_scene(3)])
  second = open_first_visit()
  first.click("Replace Scene 1 by the stage")
  second.type("Title of scene 1", "A")
  first.press_in("Remove Scene 2", "enter")
  second.click("Move A later")
  second.click("Put Dragon away")
  second.click("Keep scene")
  undo(first, "“Scene 2” was removed.")
  for tab in [first, second] {
    tab.reload()
    expect playbill_in(tab) == ["Scene 1, 0.3 s", "Scene 2, 0.2 s", "A, 9.9 s", "Scene 4, 5.0 s"]
  }
}

test "if two tabs each keep a twelfth scene at the same moment, both stay, and can be moved" {
  set_time_limit(120s)
  tab = open_playbill(List.filled_by(12, place => fox_scene(place + 1)))
  tab.store_file("scenes/other", json.encode(fox_scene(20)))
  tab.store_file("labels/other", `{"rank":11}`)
  expect playbill_in(tab)[11..] == ["Scene 12, 1.2 s", "Scene 13, 2.0 s"]
  for button in ["Move Scene 13 earlier", "Keep scene"] { tab.click(button) }
  tab.reload()
  expect playbill_in(tab)[11..] == ["Scene 12, 2.0 s", "Scene 13, 1.2 s"]
}

test "Seconds from one tab and a title from another are both kept, whichever comes first" {
  set_time_limit(120s)
  first = open_first_visit()
  keep_scene(first)
  second = open_first_visit()
  expect playbill_in(second) == ["Scene 1, 9.9 s"]
  order = each("seconds first", "title first", "title while the seconds are half entered")
  if order == "title first" { second.type("Title of scene 1", "Night") }
  first.type("Seconds for scene 1", "25")
  if order == "seconds first" { first.press("enter") }
  if order != "title first" { second.type("Title of scene 1", "Night") }
  if order != "seconds first" { first.press("enter") }
  for tab in [first, second] {
    tab.reload()
    expect playbill_in(tab) == ["Night, 25.0 s"]
  }
}
