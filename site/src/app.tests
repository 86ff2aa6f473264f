import test_tabs { css, open_tab }

test "the show has begun when the page opens" with test_tabs {
  tab = open_tab("/")
  expect tab.name_of(css("#screen")) == "The cotton screen, with 4 shadows"

  // Hare's forehead is dark, and the cloth in front of it is bright.
  expect tab.color_at(css("#screen"), 952.0, 280.0).r < 30
  expect tab.color_at(css("#screen"), 800.0, 280.0).r > 200
}
