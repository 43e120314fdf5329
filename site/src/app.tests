import test_tabs { css, open_tab }

test "choosing a frame draws it" with test_tabs {
  tab = open_tab("/")
  tab.click("Plate")
  expect tab.color_at(css("canvas"), 300, 28).r < 60
}
