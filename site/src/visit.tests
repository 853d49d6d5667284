// How time passes on the page: at its own pace, in a hurry, or not at all.
import test_tabs { css, wait }
import ./helpers { open_plate, says }

with test_tabs

test "time keeps its pace when frames come faster than ticks" {
  set_time_limit(2m)
  tab = open_plate()
  tab.set_frame_rate(50)

  // The mud is ready three seconds into the year, and half a second has gone already.
  wait(2200ms)
  expect says(tab, "#happening").starts_with("The children tread")
  wait(800ms)
  expect says(tab, "#happening").starts_with("The masons climb")
}

test "ten years pass for each press, even if the first ten are still passing" {
  set_time_limit(2m)
  tab = open_plate()
  expect tab.texts(css("#year")) == ["Year 13"]
  tab.click("Let ten years pass")
  wait(1s)
  tab.click("Let ten years pass")
  wait(7s)
  expect tab.texts(css("#year")) == ["Year 33"]
}

test "Pause stops the years as they hurry by" {
  set_time_limit(2m)
  tab = open_plate()
  tab.click("Let ten years pass")
  wait(1s)
  tab.click("Pause")
  wait(3s)
  expect (says(tab, "#year"), says(tab, "#paused")) == ("Year 16", "(Paused.)")
}

test "a paused page can be stepped a year at a time" {
  set_time_limit(2m)
  tab = open_plate()
  tab.click("Pause")
  tab.click("Next year")
  wait(1s)
  expect says(tab, "#year") == "Year 14" and tab.is_visible("Go on")
}

test "a wall that's touched while the years hurry by is where the town is found afterward" {
  set_time_limit(2m)
  tab = open_plate()
  tab.click("Let ten years pass")
  tab.click("north wall")
  wait(4s)
  expect says(tab, "#happening")
    == "The children tread the mud until it is ready for the north wall."
}

test "a touch while the years hurry by isn't lost if Pause stops them" {
  set_time_limit(2m)
  tab = open_plate()
  tab.click("Let ten years pass")
  tab.click("west wall")
  tab.click("Pause")
  expect says(tab, "[aria-current=true]") == "west wall"
}
