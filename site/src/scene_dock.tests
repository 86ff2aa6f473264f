// The playbill as it's saved in the browser.
import test_tabs
import ./audience { cast_in, open_first_visit, playbill_in }

with test_tabs

// It's all written out, so that no change to a type can change the test with it.
test "a saved stage, recordings and playbill open as they were, and are saved in the same words" {
  set_time_limit(120s)
  rods = `{"x":330,"y":20,"depth":610,"turn":180,"hand_x":170,"hand_y":-4}`
  stage_text = `{"places":[{"animal":"fox"},{"animal":"hare","rods":`
    + rods
    + `}],`
    + `"lamps":{"brass":{"flame":{"x":-140,"depth":1050},"glass":"rose","is_lit":true},`
    + `"silver":{"flame":{"x":140,"depth":1200},"glass":"moon","is_lit":false}},"scenery":"sea"}`
  recordings_text =
    `[{"animal":"fox","recording":{"frames":[` + List.filled(6, rods).join(",") + `]}}]`
  scene_text = `{"arrangement":` + stage_text + `,"performances":` + recordings_text + `}`

  tab = open_first_visit()
  tab.store(:local, "arrangement", stage_text)
  tab.store(:local, "performances", recordings_text)
  tab.store_file("scenes/a", scene_text)
  tab.store_file("labels/a", `{"title":"Dusk","rank":1799000000000,"seconds":7}`)
  tab.store_file("scenes/b", scene_text)
  tab.store_file("labels/b", `{"title":"Dawn","rank":1799000009000}`)
  tab.reload()
  expect playbill_in(tab) == ["Dusk, 7.0 s", "Dawn, 0.1 s"]
  expect cast_in(tab) == ["Fox recorded", "Hare on stage"]
  expect tab.value("Scenery") == "sea" and tab.value("Distance from the screen") == "610"

  for button in ["Fox", "Erase Fox’s recording", "Put Dusk on stage", "Remove Dawn"] {
    tab.press_in(button, "enter")
  }

  for key in ["f8", "enter"] { tab.press(key) }  // That undoes the removal.
  expect tab.stored(:local, "arrangement") == stage_text
  expect tab.stored(:local, "performances") == recordings_text
  expect tab.stored_file("scenes/b")?.text() == scene_text
}
