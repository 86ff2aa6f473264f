// Keeping scenes, listing them and removing them.
import test_tabs { wait }
import ./audience {
  fox_scene, keep_scene, open_playbill, open_theater, open_two_scenes, playbill_in, red_in_picture,
}

with test_tabs

test "kept scenes are listed with their titles and lengths, after a reload too" {
  set_time_limit(120s)
  tab = open_two_scenes()
  for _ in 0..2 {
    expect playbill_in(tab) == ["The dragon comes, 9.9 s", "Scene 2, 5.0 s"]
    tab.reload()
  }
}

test "a scene's picture shows its opening, whenever it was kept" {
  set_time_limit(120s)
  tab = open_theater()
  wait(5s)
  keep_scene(tab)
  tab.click("Put Dragon away")
  keep_scene(tab)

  // Dragon's neck is here only at the start of its dance.
  expect red_in_picture(tab, "Scene 1", -290, -115) < 90
  expect red_in_picture(tab, "Scene 2", -290, -115) > 150
}

test "a double click keeps one scene, and none is kept during a take" {
  tab = open_theater()
  expect playbill_in(tab) == []
  tab.double_click("Keep scene")
  expect playbill_in(tab) == ["Scene 1, 9.9 s"]
  tab.click("Record Hare")
  expect tab.is_disabled("Keep scene")
}

test "a double click removes one scene, and not the one that takes its place too" {
  tab = open_playbill([fox_scene(1), fox_scene(2)])
  tab.double_click("Remove Scene 1")
  expect playbill_in(tab) == ["Scene 1, 0.2 s"]
}
