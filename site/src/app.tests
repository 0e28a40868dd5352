import test_tabs { css, open_tab, wait }

test "the page opens on the gong" with test_tabs {
  tab = open_tab("/")
  wait(100ms)
  expect tab.texts(css("h1")) == ["Circles within the Gong"]
  expect tab.color_at(css("canvas"), 640.0, 400.0).a == 255
}
