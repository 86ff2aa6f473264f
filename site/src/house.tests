import json
import test_tabs { BrowserTab, css, role, wait }
import ./audience {
  cast_in, color_on_cloth, drag_shadow, enter_seconds, expect_all_in_sight, fox_scene, keep_scene,
  light_at, open_first_visit, open_playbill, open_theater, open_two_scenes, playbill_in, point,
  red_at, saved_in, saved_scene, screen, wait_for_paint, wait_for_steady_clock,
}
import ./rules/keepsake { Arrangement, Performance, Place }
import ./rules/lamps { Lamps }
import ./rules/recording { Recording }
import ./rules/scene { Scene, opening_scene }

with test_tabs

fn caption(tab: BrowserTab) -> Text { tab.texts(css(".caption")).join("") }

// The red and the blue at places all over the cloth.
fn glance(tab: BrowserTab) -> List<Int> {
  [-600, -300, 0, 300, 600].flat_map(x => {
    [-400, -250, -100].map(y => color_on_cloth(tab, x, y)).flat_map(color => [color.r, color.b])
  })
}

fn is_alike(seen: [Int], expected: [Int]) -> Bool {
  every at, level in seen { (level - expected[at]).abs() <= 6 }
}

test "a show plays each scene after its title, ends, and gives back the stage" {
  set_time_limit(240s)
  tab = open_two_scenes()
  wait(3s)
  expect tab.texts(css(".shadow-sizes li"))
    == ["Brass lamp’s shadow: 4.2× size, 64 mm blur", "Silver lamp’s shadow: 3.0× size, 40 mm blur"]
  palace = glance(tab)
  tab.type("Scenery", "High seas")
  tab.click("Play show")
  wait(1s)
  expect caption(tab) == "The dragon comes" and red_at(tab, 0, -300) < 40
  wait(7s)
  expect caption(tab) == "" and tab.name_of(screen()) == "The cotton screen, with 4 shadows"
  expect tab.texts(role(:timer)) == ["Scene 1 of 2: 5.0 of 9.9 s"]

  // That's the tree's trunk, and Dragon has danced over to the left.
  expect (light_at(tab, -760, 100), light_at(tab, -250, -115)) == (:neither, :both)
  wait(7s)
  expect caption(tab) == "Scene 2"
  wait(4s)
  expect tab.name_of(screen()) == "The cotton screen, with 2 shadows"
  expect is_alike(glance(tab), palace)
  for time in [5s, 36s] {
    wait(time)
    expect caption(tab) == "The End" and red_at(tab, 0, -300) < 40
  }

  tab.press("escape")
  expect cast_in(tab) == ["Hare on stage"] and tab.value("Scenery") == "sea"
  expect tab.is_focused("Play show")

  tab.click("Play from here: Scene 2")
  wait(8.8s)
  expect caption(tab) == ""
  wait(0.2s)
  expect caption(tab) == "The End"
}

test "the lamps rise and fade by degrees" {
  set_time_limit(120s)
  tab = open_playbill([fox_scene(10)])
  wait_for_steady_clock()
  tab.click("Play show")
  reds = [2s, 0.4s, 0.8s, 1.4s, 0.4s].map(time => {
    wait(time)
    red_at(tab, 0, -300)
  })

  expect reds[0] < 40 and 50 < reds[1] < 140 and reds[2] > 220 and 100 < reds[3] < 190
  expect caption(tab) == "The End"
}

test "Play show needs a scene, and waits for a take" {
  tab = open_theater()
  expect playbill_in(tab) == [] and tab.is_disabled("Play show")
  keep_scene(tab)
  expect tab.is_enabled("Play show")
  tab.click("Record Hare")
  expect tab.is_disabled("Play show") and tab.is_disabled("Play from here: Scene 1")
}

test "a free puppet can jostle in a show, where nothing is recorded and nothing is kept" {
  set_time_limit(180s)
  tab = open_theater()
  keep_scene(tab)
  for button in ["Dragon", "Erase Dragon’s recording"] { tab.click(button) }
  drag_shadow(tab, (395, -100), (595, -200))
  wait(1s)
  stage_before = tab.stored(:local, "arrangement")

  for _ in 0..2 {
    tab.click("Play show")
    wait(3.2s)
    expect (light_at(tab, 395, -100), light_at(tab, 595, -200)) == (:neither, :both)
    drag_shadow(tab, (395, -100), (-600, -200))
    tab.press("r")
    wait(1s)
    expect (light_at(tab, 395, -100), light_at(tab, -600, -200)) == (:both, :neither)
    expect tab.texts(role(:timer)) == ["Scene 1 of 1: 1.2 of 9.9 s"]
    tab.click("Stop")
    wait_for_paint()
    expect (light_at(tab, 595, -200), light_at(tab, -600, -200)) == (:neither, :both)
    expect cast_in(tab) == ["Hare on stage", "Dragon on stage"]
    expect tab.is_visible("Record Hare") and saved_in(tab) == []
    expect tab.stored(:local, "arrangement") == stage_before
  }
}

test "a pause holds a title for as long as it's wanted" {
  set_time_limit(180s)
  is_by_key = each(false, true)
  tab = open_first_visit()
  keep_scene(tab)
  tab.set_frame_rate(10)
  wait_for_steady_clock()
  tab.click("Play show")
  wait(1s)
  if is_by_key { tab.press("p") } else { tab.click("Pause") }
  tab.set_frame_rate(1)
  wait(59s)
  tab.set_frame_rate(10)
  wait(1s)
  expect caption(tab) == "Scene 1"
  if is_by_key { tab.press("p") } else { tab.click("Play") }
  wait(12.8s)
  expect caption(tab) == ""
  wait(0.1s)
  expect caption(tab) == "The End"
}

test "the keys work a show's free puppet, and leaving or reloading gives back the same stage" {
  set_time_limit(120s)
  way_out = each("escape", "reload")
  tab = open_playbill([opening_scene(scenery: :bare)])
  for button in ["Put Hare away", "Fox", "Put Dragon away"] { tab.click(button) }
  (page_before, stage_before) = (tab.screen(), tab.stored(:local, "arrangement"))
  tab.press_in("Play show", "enter")
  wait(2.4s)
  for key in ["n", "right", "w", "t", "e", "r"] { tab.press(key) }
  expect tab.value("Distance from the screen") == "50"
  expect tab.texts(css("button")) == ["Sound", "Help", "Pause", "Stop", "Hare"]
  expect tab.count(css("select, input")) == 1
  if way_out == "reload" { tab.reload() } else { tab.press(way_out) }
  expect playbill_in(tab) == ["Scene 1, 9.9 s"]
    and saved_scene(tab, 0) == opening_scene(scenery: :bare)
  expect tab.screen() == page_before and tab.stored(:local, "arrangement") == stage_before
}

test "a finger that's still down when the show is left has let go" {
  set_time_limit(120s)
  tab = open_playbill([opening_scene(scenery: :bare)])
  stage_before = tab.stored(:local, "arrangement")
  tab.click("Play show")
  wait(2.4s)
  point(tab, 395, -100)
  tab.pointer_down()
  tab.press("escape")
  point(tab, 0, 0)
  expect tab.stored(:local, "arrangement") == stage_before
}

test "a scene with nobody in it can be paused and left, and outlasts its removal in another tab" {
  set_time_limit(120s)
  tab = open_playbill([Scene { arrangement: Arrangement { places: [] }, performances: [] }])
  for button in ["Put Hare away", "Put Dragon away", "Play show"] { tab.click(button) }
  tab.store_file("scenes/0", none)
  tab.press("p")
  expect caption(tab) == "Scene 1" and tab.is_visible("Play")
  tab.press("escape")
  expect playbill_in(tab) == []
}

test "a show fits a phone either way up, and a finger can start and stop it" {
  set_time_limit(120s)
  (width, height) = each((844, 390), (360, 740))
  tab = open_playbill([opening_scene(scenery: :bare)])
  tab.type("Title of scene 1", "W".repeat(40))
  tab.resize(width, height)
  expect not tab.overflows_horizontally(css("html"))
  tab.tap("Play from here: {"W".repeat(40)}")
  expect_all_in_sight(tab, width, height)
  expect not tab.overflows_horizontally(css(".caption"))
  tab.tap("Stop")
  expect tab.is_visible("Backstage")
}

// Waits for a caption that must go up after just this long, to within a fifth of a second.
fn expect_caption_after(tab: BrowserTab, time: Duration, text: Str) {
  wait(time - 0.2s)
  expect caption(tab) == ""
  wait(0.2s)
  expect caption(tab) == text
}

test "a scene with no recordings lasts its Seconds, and its puppets can be moved throughout" {
  set_time_limit(180s)
  tab = open_theater()
  tab.click("Put Dragon away")
  keep_scene(tab)
  expect playbill_in(tab) == ["Scene 1, 5.0 s"] and tab.value("Seconds for scene 1") == ""
  enter_seconds(tab, 1, "40")
  for _ in 0..2 {
    expect playbill_in(tab) == ["Scene 1, 40.0 s"] and tab.value("Seconds for scene 1") == "40"
    tab.reload()
  }

  wait_for_steady_clock()
  tab.click("Play show")
  wait(42s)
  expect tab.texts(role(:timer)) == ["Scene 1 of 1: 39.0 of 40.0 s"]
  drag_shadow(tab, (395, -100), (595, -200))
  wait(0.8s)
  expect (light_at(tab, 395, -100), light_at(tab, 595, -200)) == (:both, :neither)
  expect_caption_after(tab, 1.2s, "The End")
}

test "a scene outlasts its recording, and the stage's loop is as long as ever" {
  set_time_limit(180s)
  tab = open_theater()
  keep_scene(tab)
  enter_seconds(tab, 1, "20")
  wait_for_steady_clock()
  tab.click("Play show")
  wait(8s)
  expect tab.texts(role(:timer)) == ["Scene 1 of 1: 5.0 of 20.0 s"]
  expect_caption_after(tab, 16s, "The End")
  tab.click("Stop")
  expect tab.has_text(role(:timer), " of 9.9 s")
}

test "Seconds that are typed just before Play show is pressed count, down to one" {
  set_time_limit(120s)
  is_by_finger = each(false, true)
  tab = open_first_visit()
  tab.click("Put Dragon away")
  keep_scene(tab)
  wait_for_steady_clock()
  tab.type("Seconds for scene 1", "1")
  if is_by_finger { tab.tap("Play show") } else { tab.click("Play show") }
  expect_caption_after(tab, 5s, "The End")
}

test "Seconds stays with a scene that's moved, removed, brought back and replaced" {
  set_time_limit(180s)
  tab = open_first_visit()
  tab.click("Put Dragon away")
  for title in ["A", "B"] { keep_scene(tab, title: title) }
  enter_seconds(tab, 2, "30")
  for button in ["Move B earlier", "Remove B", "Undo"] { tab.press_in(button, "enter") }
  tab.type("Scenery", "Palace")
  for button in ["Replace B by the stage", "Dismiss"] { tab.click(button) }
  expect playbill_in(tab) == ["B, 30.0 s", "A, 5.0 s"]
  expect [1, 2].map(number => tab.value("Seconds for scene {number}")) == ["30", ""]
  wait_for_steady_clock()
  tab.click("Play show")
  wait(4s)
  expect red_at(tab, 200, -420) < 90  // That's the palace's arch.
  expect_caption_after(tab, 30s, "A")
  wait(4s)
  expect red_at(tab, 200, -420) > 150
  expect_caption_after(tab, 5s, "The End")
}

test "a scene that's replaced by a longer recording keeps its Seconds, but plays to the end" {
  set_time_limit(180s)
  tab = open_playbill([fox_scene(1)])
  enter_seconds(tab, 1, "3")
  expect playbill_in(tab) == ["Scene 1, 3.0 s"] and tab.texts(css(".overrun")) == []
  for button in ["Replace Scene 1 by the stage", "Dismiss"] { tab.click(button) }
  expect playbill_in(tab) == ["Scene 1, 9.9 s"] and tab.value("Seconds for scene 1") == "3"
  expect tab.texts(css(".overrun")) == ["Its recordings need more than 3 s"]
  wait_for_steady_clock()
  tab.click("Play show")
  expect_caption_after(tab, 14s, "The End")
  for button in ["Stop", "Put Dragon away", "Replace Scene 1 by the stage"] { tab.click(button) }
  expect playbill_in(tab) == ["Scene 1, 3.0 s"] and tab.texts(css(".overrun")) == []
}

test "Seconds doesn't come on stage with its scene" {
  set_time_limit(180s)
  tab = open_first_visit()
  keep_scene(tab)
  enter_seconds(tab, 1, "15")
  for button in ["Put Scene 1 on stage", "Dismiss"] { tab.click(button) }
  keep_scene(tab)
  expect playbill_in(tab) == ["Scene 1, 15.0 s", "Scene 2, 9.9 s"]
  expect tab.value("Seconds for scene 2") == ""
  tab.set_frame_rate(10)
  wait_for_steady_clock()
  tab.click("Play show")
  expect_caption_after(tab, 32.9s, "The End")
}

test "a playbill that was saved before there were Seconds plays as it did" {
  set_time_limit(180s)
  tab = open_first_visit()
  tab.store_file("scenes/b", json.encode(opening_scene(scenery: :bare)))
  tab.store_file("labels/b", `{"title":"The dragon comes","rank":1799000000000}`)
  tab.store_file("scenes/a", `{"arrangement":{"places":[{"animal":"hare"}]},"performances":[]}`)
  tab.store_file("labels/a", `{"title":"","rank":1799000009000}`)
  tab.reload()
  expect playbill_in(tab) == ["The dragon comes, 9.9 s", "Scene 2, 5.0 s"]
  expect [1, 2].map(number => tab.value("Seconds for scene {number}")) == ["", ""]
  tab.set_frame_rate(10)
  wait_for_steady_clock()
  tab.click("Play show")
  expect_caption_after(tab, 22.9s, "The End")
}

// Six recordings of 30 seconds, whose numbers are as long as they can be. The lamps are out, since
// painting twelve shadows for seven minutes takes a test too long.
fn longest_scene(number: Int) -> Scene {
  performances = Animal.all.map(animal => {
    frames = List.filled_by(1800, tick => Rods {
      x: -100 - tick % 700,
      y: -100 - number * 6 - Int(animal),
      depth: 100 + tick / 10,
      turn: 180,
      hand_x: -100,
      hand_y: -100 - tick % 30,
    })

    Performance { animal, recording: Recording(frames) }
  })

  places = Animal.all.map(animal => Place { animal })
  Scene {
    arrangement: Arrangement { places, lamps: Lamps {}.put_out(), scenery: :bare },
    performances,
  }
}

test "twelve of the longest scenes are kept whole, leave room for a take, and play for 408 s" {
  set_time_limit(10m)
  tab = open_first_visit()
  for number in 0..12 {
    scene = longest_scene(number)
    tab.store(:local, "arrangement", json.encode(scene.arrangement))
    tab.store(:local, "performances", json.encode(scene.performances))
    tab.reload()
    expect playbill_in(tab).size == number
    tab.click("Keep scene")
  }

  tab.click("Keep scene")
  expect tab.is_visible("The playbill holds twelve scenes. Remove or replace one first.")
  tab.reload()
  expect playbill_in(tab) == List.filled_by(12, place => "Scene {place + 1}, 30.0 s")

  // A scene that's put on stage is saved as its cast's own recordings, where it can be read.
  for number in 0..12 {
    tab.press_in("Put Scene {number + 1} on stage", "enter")
    expect saved_in(tab) == longest_scene(number).performances
  }

  tab.reload()
  tab.set_frame_rate(4)
  wait(0.5s)
  tab.click("Record Hare")
  wait(4s)
  tab.click("Finish")
  tab.reload()
  expect saved_in(tab).map(kept => kept.recording.frames.size) == [1800, 61, 1800, 1800, 1800, 1800]

  expect playbill_in(tab).size == 12
  wait(0.5s)
  tab.click("Play show")
  wait(407.75s)
  expect caption(tab) == ""
  wait(0.25s)
  expect caption(tab) == "The End"
}

test "a show that's played to its end, or left at once, leaves the playbill as it was" {
  set_time_limit(120s)
  tab = open_first_visit()
  tab.click("Put Dragon away")
  for title in ["Dusk", "Dawn"] { keep_scene(tab, title: title) }
  for number in [1, 2] { enter_seconds(tab, number, "{number}") }
  wait_for_steady_clock()
  tab.click("Play show")
  expect_caption_after(tab, 11s, "The End")
  tab.click("Stop")
  expect playbill_in(tab) == ["Dusk, 1.0 s", "Dawn, 2.0 s"]
  expect [1, 2].map(number => tab.value("Seconds for scene {number}")) == ["1", "2"]

  tab.click("Play from here: Dawn")
  expect caption(tab) == "Dawn"
  tab.press("escape")
  tab.reload()
  expect playbill_in(tab) == ["Dusk, 1.0 s", "Dawn, 2.0 s"]
  expect [1, 2].map(number => tab.value("Seconds for scene {number}")) == ["1", "2"]
}
