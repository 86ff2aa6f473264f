// Playing a show.
import test_tabs { BrowserTab, css, role, wait }
import ./audience {
  caption, cast_in, color_on_cloth, drag_shadow, enter_seconds, expect_caption_after, fox_scene,
  keep_scene, light_at, open_first_visit, open_playbill, open_theater, open_two_scenes, playbill_in,
  point, red_at, saved_in, saved_scene, screen, wait_for_paint, wait_for_steady_clock,
}
import ./rules/keepsake { Arrangement }
import ./rules/scene { Scene, opening_scene }

with test_tabs

// The red and the blue at places all over the cloth.
fn glance(tab: BrowserTab) -> List<Int> {
  [-600, -300, 0, 300, 600].flat_map(x => {
    [-400, -250, -100].map(y => color_on_cloth(tab, x, y)).flat_map(color => [color.r, color.b])
  })
}

fn is_alike(seen: [Int], expected: [Int]) -> Bool {
  every at, level in seen { (level - expected[at]).abs() <= 6 }
}

test "a show plays each scene after its title, ends, and gives back the stage" {
  set_time_limit(240s)
  tab = open_two_scenes()
  wait(3s)
  expect tab.texts(css(".shadow-sizes li"))
    == ["Brass lamp’s shadow: 4.2× size, 64 mm blur", "Silver lamp’s shadow: 3.0× size, 40 mm blur"]
  palace = glance(tab)
  tab.type("Scenery", "High seas")
  tab.click("Play show")
  wait(1s)
  expect caption(tab) == "The dragon comes" and red_at(tab, 0, -300) < 40
  wait(7s)
  expect caption(tab) == "" and tab.name_of(screen()) == "The cotton screen, with 4 shadows"
  expect tab.texts(role(:timer)) == ["Scene 1 of 2: 5.0 of 9.9 s"]

  // That's the tree's trunk, and Dragon has danced over to the left.
  expect (light_at(tab, -760, 100), light_at(tab, -250, -115)) == (:neither, :both)
  wait(7s)
  expect caption(tab) == "Scene 2"
  wait(4s)
  expect tab.name_of(screen()) == "The cotton screen, with 2 shadows"
  expect is_alike(glance(tab), palace)
  for time in [5s, 36s] {
    wait(time)
    expect caption(tab) == "The End" and red_at(tab, 0, -300) < 40
  }

  tab.press("escape")
  expect cast_in(tab) == ["Hare on stage"] and tab.value("Scenery") == "sea"
  expect tab.is_focused("Play show")

  tab.click("Play from here: Scene 2")
  wait(8.8s)
  expect caption(tab) == ""
  wait(0.2s)
  expect caption(tab) == "The End"
}

test "the lamps rise and fade by degrees" {
  set_time_limit(120s)
  tab = open_playbill([fox_scene(10)])
  wait_for_steady_clock()
  tab.click("Play show")
  reds = [2s, 0.4s, 0.8s, 1.4s, 0.4s].map(time => {
    wait(time)
    red_at(tab, 0, -300)
  })

  expect reds[0] < 40 and 50 < reds[1] < 140 and reds[2] > 220 and 100 < reds[3] < 190
  expect caption(tab) == "The End"
}

test "Play show needs a scene, and waits for a take" {
  tab = open_theater()
  expect playbill_in(tab) == [] and tab.is_disabled("Play show")
  keep_scene(tab)
  expect tab.is_enabled("Play show")
  tab.click("Record Hare")
  expect tab.is_disabled("Play show") and tab.is_disabled("Play from here: Scene 1")
}

test "a free puppet can jostle in a show, where nothing is recorded and nothing is kept" {
  set_time_limit(180s)
  tab = open_theater()
  keep_scene(tab)
  for button in ["Dragon", "Erase Dragon’s recording"] { tab.click(button) }
  drag_shadow(tab, (395, -100), (595, -200))
  wait(1s)
  stage_before = tab.stored(:local, "arrangement")

  for _ in 0..2 {
    tab.click("Play show")
    wait(3.2s)
    expect (light_at(tab, 395, -100), light_at(tab, 595, -200)) == (:neither, :both)
    drag_shadow(tab, (395, -100), (-600, -200))
    tab.press("r")
    wait(1s)
    expect (light_at(tab, 395, -100), light_at(tab, -600, -200)) == (:both, :neither)
    expect tab.texts(role(:timer)) == ["Scene 1 of 1: 1.2 of 9.9 s"]
    tab.click("Stop")
    wait_for_paint()
    expect (light_at(tab, 595, -200), light_at(tab, -600, -200)) == (:neither, :both)
    expect cast_in(tab) == ["Hare on stage", "Dragon on stage"]
    expect tab.is_visible("Record Hare") and saved_in(tab) == []
    expect tab.stored(:local, "arrangement") == stage_before
  }
}

test "a pause holds a title for as long as it's wanted" {
  set_time_limit(180s)
  is_by_key = each(false, true)
  tab = open_first_visit()
  keep_scene(tab)
  tab.set_frame_rate(10)
  wait_for_steady_clock()
  tab.click("Play show")
  wait(1s)
  if is_by_key { tab.press("p") } else { tab.click("Pause") }
  tab.set_frame_rate(1)
  wait(59s)
  tab.set_frame_rate(10)
  wait(1s)
  expect caption(tab) == "Scene 1"
  if is_by_key { tab.press("p") } else { tab.click("Play") }
  wait(12.8s)
  expect caption(tab) == ""
  wait(0.1s)
  expect caption(tab) == "The End"
}

test "the keys work a show's free puppet, and leaving or reloading gives back the same stage" {
  set_time_limit(120s)
  way_out = each("escape", "reload")
  tab = open_playbill([opening_scene(scenery: :bare)])
  for button in ["Put Hare away", "Fox", "Put Dragon away"] { tab.click(button) }
  (page_before, stage_before) = (tab.screen(), tab.stored(:local, "arrangement"))
  tab.press_in("Play show", "enter")
  wait(2.4s)
  for key in ["n", "right", "w", "t", "e", "r"] { tab.press(key) }
  expect tab.value("Distance from the screen") == "50"
  expect tab.texts(css("button")) == ["Sound", "Help", "Pause", "Stop", "Hare"]
  expect tab.count(css("select, input")) == 1
  if way_out == "reload" { tab.reload() } else { tab.press(way_out) }
  expect playbill_in(tab) == ["Scene 1, 9.9 s"]
    and saved_scene(tab, 0) == opening_scene(scenery: :bare)
  expect tab.screen() == page_before and tab.stored(:local, "arrangement") == stage_before
}

test "a finger that's still down when the show is left has let go" {
  set_time_limit(120s)
  tab = open_playbill([opening_scene(scenery: :bare)])
  stage_before = tab.stored(:local, "arrangement")
  tab.click("Play show")
  wait(2.4s)
  point(tab, 395, -100)
  tab.pointer_down()
  tab.press("escape")
  point(tab, 0, 0)
  expect tab.stored(:local, "arrangement") == stage_before
}

test "a scene with nobody in it can be paused and left, and outlasts its removal in another tab" {
  set_time_limit(120s)
  tab = open_playbill([Scene { arrangement: Arrangement { places: [] }, recordings: [] }])
  for button in ["Put Hare away", "Put Dragon away", "Play show"] { tab.click(button) }
  tab.store_file("scenes/0", none)
  tab.press("p")
  expect caption(tab) == "Scene 1" and tab.is_visible("Play")
  tab.press("escape")
  expect playbill_in(tab) == []
}

test "a show that's played to its end, or left at once, leaves the playbill as it was" {
  set_time_limit(120s)
  tab = open_first_visit()
  tab.click("Put Dragon away")
  for title in ["Dusk", "Dawn"] { keep_scene(tab, title: title) }
  for number in [1, 2] { enter_seconds(tab, number, "{number}") }
  wait_for_steady_clock()
  tab.click("Play show")
  expect_caption_after(tab, 11s, "The End")
  tab.click("Stop")
  expect playbill_in(tab) == ["Dusk, 1.0 s", "Dawn, 2.0 s"]
  expect [1, 2].map(number => tab.value("Seconds for scene {number}")) == ["1", "2"]

  tab.click("Play from here: Dawn")
  expect caption(tab) == "Dawn"
  tab.press("escape")
  tab.reload()
  expect playbill_in(tab) == ["Dusk, 1.0 s", "Dawn, 2.0 s"]
  expect [1, 2].map(number => tab.value("Seconds for scene {number}")) == ["1", "2"]
}
