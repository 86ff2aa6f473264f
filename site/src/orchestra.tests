import test_tabs { wait }
import ./audience { open_theater }

test "sound is off at first, and the stage goes on through a quarrel with it on" with test_tabs {
  tab = open_theater()
  expect tab.attribute("Sound", "aria-pressed") == "false"
  tab.click("Sound")
  wait(3.4s)
  expect tab.attribute("Sound", "aria-pressed") == "true"
}
