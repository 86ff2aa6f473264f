import test_tabs
import ./audience { light_at, open_theater, screen }

with test_tabs

test "the page opens on two puppets, with a shadow from each lamp" {
  tab = open_theater()
  expect tab.name_of(screen()) == "The cotton screen, with 4 shadows"
  expect (light_at(tab, 395, -100), light_at(tab, 150, -100)) == (:neither, :both)
}
