// A scene's Seconds, from its card to the show.
import test_tabs { css, role, wait }
import ./audience {
  drag_shadow, enter_seconds, expect_caption_after, fox_scene, keep_scene, light_at,
  open_first_visit, open_playbill, open_theater, playbill_in, red_at, wait_for_steady_clock,
}

with test_tabs

test "an entry for Seconds that can't be used is refused with the reason, and works no puppet" {
  set_time_limit(120s)
  tab = open_first_visit()
  tab.click("Put Dragon away")
  keep_scene(tab)
  stage_before = tab.stored(:local, "arrangement")
  enter_seconds(tab, 1, "120")
  for typed in ["0", "121", "-3", "2.5", "ten"] {
    for way_out in ["enter", "tab"] {
      tab.type("Seconds for scene 1", typed)
      tab.press(way_out)
      expect tab.is_visible("Seconds takes a whole number from 1 to 120, or can be left blank.")
      expect playbill_in(tab) == ["Scene 1, 120.0 s"] and tab.value("Seconds for scene 1") == "120"
      tab.click("Dismiss")
    }
  }

  expect tab.stored(:local, "arrangement") == stage_before

  // Nothing is taken until the field is left.
  tab.type("Seconds for scene 1", "")
  expect playbill_in(tab) == ["Scene 1, 120.0 s"]
  tab.press("tab")
  for _ in 0..2 {
    expect playbill_in(tab) == ["Scene 1, 5.0 s"] and tab.value("Seconds for scene 1") == ""
    tab.reload()
  }
}

test "Seconds that are too few for a scene's recordings are refused" {
  set_time_limit(120s)
  tab = open_first_visit()
  keep_scene(tab)
  for typed in ["10", "9"] { enter_seconds(tab, 1, typed) }
  expect tab.is_visible("“Scene 1” needs at least 10 seconds to play its recordings.")
  expect playbill_in(tab) == ["Scene 1, 10.0 s"] and tab.value("Seconds for scene 1") == "10"
}

test "a scene with no recordings lasts its Seconds, and its puppets can be moved throughout" {
  set_time_limit(180s)
  tab = open_theater()
  tab.click("Put Dragon away")
  keep_scene(tab)
  expect playbill_in(tab) == ["Scene 1, 5.0 s"] and tab.value("Seconds for scene 1") == ""
  enter_seconds(tab, 1, "40")
  for _ in 0..2 {
    expect playbill_in(tab) == ["Scene 1, 40.0 s"] and tab.value("Seconds for scene 1") == "40"
    tab.reload()
  }

  wait_for_steady_clock()
  tab.click("Play show")
  wait(42s)
  expect tab.texts(role(:timer)) == ["Scene 1 of 1: 39.0 of 40.0 s"]
  drag_shadow(tab, (395, -100), (595, -200))
  wait(0.8s)
  expect (light_at(tab, 395, -100), light_at(tab, 595, -200)) == (:both, :neither)
  expect_caption_after(tab, 1.2s, "The End")
}

test "a scene outlasts its recording, and the stage's loop is as long as ever" {
  set_time_limit(180s)
  tab = open_theater()
  keep_scene(tab)
  enter_seconds(tab, 1, "20")
  wait_for_steady_clock()
  tab.click("Play show")
  wait(8s)
  expect tab.texts(role(:timer)) == ["Scene 1 of 1: 5.0 of 20.0 s"]
  expect_caption_after(tab, 16s, "The End")
  tab.click("Stop")
  expect tab.has_text(role(:timer), " of 9.9 s")
}

test "Seconds that are typed just before Play show is pressed count, down to one" {
  set_time_limit(120s)
  is_by_finger = each(false, true)
  tab = open_first_visit()
  tab.click("Put Dragon away")
  keep_scene(tab)
  wait_for_steady_clock()
  tab.type("Seconds for scene 1", "1")
  if is_by_finger { tab.tap("Play show") } else { tab.click("Play show") }
  expect_caption_after(tab, 5s, "The End")
}

test "Seconds stays with a scene that's moved, removed, brought back and replaced" {
  set_time_limit(180s)
  tab = open_first_visit()
  tab.click("Put Dragon away")
  for title in ["A", "B"] { keep_scene(tab, title: title) }
  enter_seconds(tab, 2, "30")
  for button in ["Move B earlier", "Remove B", "Undo"] { tab.press_in(button, "enter") }
  tab.type("Scenery", "Palace")
  for button in ["Replace B by the stage", "Dismiss"] { tab.click(button) }
  expect playbill_in(tab) == ["B, 30.0 s", "A, 5.0 s"]
  expect [1, 2].map(number => tab.value("Seconds for scene {number}")) == ["30", ""]
  wait_for_steady_clock()
  tab.click("Play show")
  wait(4s)
  expect red_at(tab, 200, -420) < 90  // That's the palace's arch.
  expect_caption_after(tab, 30s, "A")
  wait(4s)
  expect red_at(tab, 200, -420) > 150
  expect_caption_after(tab, 5s, "The End")
}

test "a scene that's replaced by a longer recording keeps its Seconds, but plays to the end" {
  set_time_limit(180s)
  tab = open_playbill([fox_scene(1)])
  enter_seconds(tab, 1, "3")
  expect playbill_in(tab) == ["Scene 1, 3.0 s"] and tab.texts(css(".overrun")) == []
  for button in ["Replace Scene 1 by the stage", "Dismiss"] { tab.click(button) }
  expect playbill_in(tab) == ["Scene 1, 9.9 s"] and tab.value("Seconds for scene 1") == "3"
  expect tab.texts(css(".overrun")) == ["Its recordings need more than 3 s"]
  wait_for_steady_clock()
  tab.click("Play show")
  expect_caption_after(tab, 14s, "The End")
  for button in ["Stop", "Put Dragon away", "Replace Scene 1 by the stage"] { tab.click(button) }
  expect playbill_in(tab) == ["Scene 1, 3.0 s"] and tab.texts(css(".overrun")) == []
}

test "Seconds doesn't come on stage with its scene" {
  set_time_limit(180s)
  tab = open_first_visit()
  keep_scene(tab)
  enter_seconds(tab, 1, "15")
  for button in ["Put Scene 1 on stage", "Dismiss"] { tab.click(button) }
  keep_scene(tab)
  expect playbill_in(tab) == ["Scene 1, 15.0 s", "Scene 2, 9.9 s"]
  expect tab.value("Seconds for scene 2") == ""
  tab.set_frame_rate(10)
  wait_for_steady_clock()
  tab.click("Play show")
  expect_caption_after(tab, 32.9s, "The End")
}
