import test_tabs { css, open_tab }

with test_tabs

test "the mosque is printed in ochre, and the sky is bare paper" {
  tab = open_tab("/")
  wall = tab.color_at(css("canvas"), 545.0, 455.0)
  expect wall.a == 255 and wall.r > wall.g > wall.b
  expect tab.color_at(css("canvas"), 20.0, 20.0).a == 0
}
