import test_tabs { css, wait }
import ../audience { light_at, open_by_touch, open_theater, red_at }

with test_tabs

test "sliding a puppet toward the lamps gives the sizes that similar triangles do" {
  tab = open_theater()
  tab.type("Distance from the screen", "700")
  wait(0.8s)

  // The lamps are 1050 and 1200 from the screen, and their flames are 20 wide.
  expect tab.texts(css(".shadow-sizes li"))
    == ["Brass lamp’s shadow: 3.0× size, 40 mm blur", "Silver lamp’s shadow: 2.4× size, 28 mm blur"]
}

test "a puppet is a sliver when it's edgewise, and faces the other way beyond that" {
  tab = open_theater()
  tab.click("Put Dragon away")
  tab.type("Turn", "90")
  wait(0.8s)
  expect (light_at(tab, 265, -100), light_at(tab, 395, -100)) == (:both, :both)
  expect red_at(tab, 332, -100) < 130
  tab.type("Turn", "180")
  wait(1s)
  expect (light_at(tab, 265, -100), light_at(tab, 395, -100)) == (:neither, :both)
  tab.click("Turn round")
  expect tab.value("Turn") == "0"
}

test "with the lights down, a finger can change puppets and slide one toward the lamps" {
  tab = open_by_touch(390, 844)
  for button in ["Lights down", "Hare: change puppets"] { tab.tap(button) }
  slider = "Distance from the screen"
  expect tab.is_disabled(slider)
  tab.tap("Dragon: change puppets")
  box = tab.bounding_box(slider)
  tab.finger_down(slider, 10.0, box.height / 2.0)
  tab.finger_move(slider, box.width, box.height / 2.0)
  tab.finger_up()
  tab.tap("Lights up")
  wait(0.8s)
  expect tab.texts(css(".shadow-sizes li"))[0] == "Brass lamp’s shadow: 4.2× size, 64 mm blur"
}
