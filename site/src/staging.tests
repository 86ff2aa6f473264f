// Putting a scene on stage.
import test_tabs { role }
import ./audience {
  cast_in, fox_scene, open_playbill, open_reworked_stage, playbill_in, record, saved_lengths,
  saved_scene,
}

with test_tabs

test "a scene that's put on stage gives its cast their recordings, and leaves everyone else's" {
  set_time_limit(180s)
  tab = open_reworked_stage()
  tab.press_in("Put Scene 1 on stage", "enter")
  expect cast_in(tab) == ["Hare on stage", "Dragon recorded"]
  expect tab.texts("Fox") == ["Fox in basket, recorded"]
  expect saved_lengths(tab) == ["Fox 4.0", "Dragon 9.9"]
    and tab.texts(role(:timer)) == ["0.0 of 9.9 s"]
  expect tab.value("Scenery") == "forest" and tab.is_checked("Silver lamp")
}

test "a scene stays as it was kept while it's reworked on stage" {
  set_time_limit(120s)
  tab = open_playbill([fox_scene(1)])
  tab.click("Put Scene 1 on stage")
  tab.reload()
  expect cast_in(tab) == ["Fox recorded"]
  tab.click("Erase Fox’s recording")
  record(tab, "Fox", 0.4s)
  expect saved_scene(tab, 0) == fox_scene(1) and playbill_in(tab) == ["Scene 1, 0.1 s"]
}
