import test_tabs { wait }
import ./helpers { begin_again, open_plate, says }

with test_tabs

test "beginning again asks first, and then leaves nothing of the old town" {
  set_time_limit(2m)
  tab = open_plate()
  tab.click("Newer coat")
  tab.click("Begin again from bare brick")
  tab.click("Cancel")
  expect says(tab, "#year") == "Year 13"

  tab.click("Let ten years pass")
  begin_again(tab)
  wait(1s)
  expect (says(tab, "#year"), says(tab, "#coat")) == ("Year 1", "")
  expect says(tab, "#account") == "The brick is waiting for its first coat."
  wait(5s)
  expect says(tab, "#coat") == "The coat of year 1"
}
