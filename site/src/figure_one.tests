import test_tabs { css, wait }
import vectors { vec2 }
import ./helpers { figure_one, open_plate }

with test_tabs

// These are points of the figure as it first stands.
const south_tower_cone = vec2(384.0, 203.0)

test "a coat goes on dark, stays as it is during a pause, and dries pale" {
  tab = open_plate()
  expect figure_one.color_at(tab, south_tower_cone).r > 190
  wait(9s)
  tab.click("Pause")
  wait(14s)
  expect figure_one.color_at(tab, south_tower_cone).r < 130
  tab.click("Go on")
  wait(14s)
  expect figure_one.color_at(tab, south_tower_cone).r > 190
}
