import test_tabs { wait }
import ./audience { light_at, open_theater, red_at, screen }

with test_tabs

test "the page opens on two puppets, with a shadow from each lamp" {
  tab = open_theater()
  expect tab.name_of(screen()) == "The cotton screen, with 4 shadows"
  expect (light_at(tab, 395, -100), light_at(tab, 150, -100)) == (:neither, :both)
}

test "new scenery takes the place of the old" {
  tab = open_theater()
  tab.type("Scenery", "Palace")
  wait(0.4s)
  expect red_at(tab, 790, 4) < 90
  tab.type("Scenery", "High seas")
  wait(0.4s)
  expect red_at(tab, 790, 4) > 110
}
