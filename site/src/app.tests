import test_tabs { css, wait }
import ./helpers { open_plate, says }

with test_tabs

test "ten years pass for each press, even if the first ten are still passing" {
  set_time_limit(2m)
  tab = open_plate()
  expect tab.texts(css("#year")) == ["Year 13"]
  tab.click("Let ten years pass")
  wait(1s)
  tab.click("Let ten years pass")
  wait(7s)
  expect tab.texts(css("#year")) == ["Year 33"]
}

test "beginning again asks first, and then leaves nothing of the old town" {
  set_time_limit(2m)
  tab = open_plate()
  tab.click("Newer coat")
  tab.click("Begin again from bare brick")
  tab.click("Cancel")
  expect says(tab, "#year") == "Year 13"

  tab.click("Let ten years pass")
  tab.click("Begin again from bare brick")
  tab.click("Begin")
  wait(1s)
  expect (says(tab, "#year"), says(tab, "#coat")) == ("Year 1", "")
  expect says(tab, "#account") == "The brick is waiting for its first coat."
  wait(5s)
  expect says(tab, "#coat") == "The coat of year 1"
}
