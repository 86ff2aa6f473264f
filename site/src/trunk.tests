import test_tabs { css, open_blank_tab, role, wait }
import ./audience { drag_shadow, light_at, open_theater }

with test_tabs

test "the stage is as it was left after a reload" {
  tab = open_theater()
  tab.click("Dragon")
  tab.click("Erase Dragon’s recording")
  tab.click("Rooster")
  tab.click("Silver lamp")
  drag_shadow(tab, (395, -100), (595, -200))
  wait(0.4s)
  tab.reload()
  expect tab.texts(css(".on-stage")) == ["Hare on stage", "Rooster on stage", "Dragon on stage"]
  expect tab.is_checked("Brass lamp") and not tab.is_checked("Silver lamp")
  expect tab.value("Scenery") == "bare"
  expect light_at(tab, 595, -200) == :neither
}

test "a recording outlasts a reload, and what another tab does meanwhile" {
  set_time_limit(120s)
  other = open_theater()
  tab = open_theater()
  wait(0.4s)
  tab.click("Record Hare")
  other.click("Dragon")
  wait(3.4s)
  tab.click("Finish")
  other.click("Erase Dragon’s recording")
  tab.reload()
  expect tab.texts(css(".on-stage")) == ["Hare recorded", "Dragon on stage"]
  expect tab.texts(role(:timer)) == ["0.0 of 0.4 s"]
}

test "a damaged save gives the opening scene" {
  tab = open_blank_tab()
  tab.store(:local, "performances", `[{"animal":"fox","recording":{"frames":[]}}]`)
  tab.store(:local, "arrangement", `{"places":[{"animal":"fox","rods":{"depth":1050}}]}`)
  tab.visit("/")
  expect tab.texts(css(".on-stage")) == ["Hare on stage", "Dragon recorded"]
}
