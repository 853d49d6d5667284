import test_tabs { css, wait }
import ./helpers { open_plate }

with test_tabs

test "ten years pass for each press, even if the first ten are still passing" {
  set_time_limit(2m)
  tab = open_plate()
  expect tab.texts(css("#year")) == ["Year 13"]
  tab.click("Let ten years pass")
  wait(1s)
  tab.click("Let ten years pass")
  wait(7s)
  expect tab.texts(css("#year")) == ["Year 33"]
}
