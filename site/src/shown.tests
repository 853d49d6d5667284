import test_tabs { css, wait }
import ./drawing/wet
import ./helpers { bar, open_plate, says }
import ./mosque/mosque { Mosque }
import ./rules/town { Spot }

with test_tabs

test "on the day that hurried years are drawn, no wall is begun and no spot is wet" {
  expect Wall.all.all(wall => day_before_work.progress(wall) == 0.0)
  expect Mosque().places.all(place => wet.wetness(Spot { place }, day_before_work) == 0.0)
}

test "on the day that stops are drawn, the work is done and every wall is dry" {
  expect day_of_rest.phase() == :drying and day_of_rest.promised is none
  expect Mosque().places.all(place => wet.wetness(Spot { place }, day_of_rest) == 0.0)
}

test "hurried years show no work and no pause, and a paused town is paused again after them" {
  set_time_limit(3m)
  tab = open_plate(address: "/?town=21")
  wait(10500ms)
  tab.click("Pause")
  expect bar(tab, :south_tower) == 1.0
  tab.click("Next year")
  tab.click("Let ten years pass")
  for _ in 0..14 {
    expect Wall.all.all(wall => bar(tab, wall) == 0.0) and says(tab, "[aria-current=true]") == ""
    expect says(tab, ".happening") == "The years go by, each with its coat and its rains."
    expect says(tab, ".pause") == "Pause"
    wait(250ms)
  }

  wait(1s)
  expect (says(tab, "#year"), says(tab, "#paused"), says(tab, ".pause"))
    == ("Year 24", "(Paused.)", "Go on")
  expect says(tab, "#account")
    == "Of 271 mm spread here, the rains have taken 124, leaving 147 in 21 coats."
}

test "a stop shows neither the bars nor the promise, which stands until its year has ended" {
  set_time_limit(3m)
  promised = "The south tower is done for this year. Next year they will begin there."
  tab = open_plate(address: "/?town=21")
  wait(10500ms)
  tab.click("south tower")
  expect says(tab, "#promise") == promised and tab.is_visible(css("progress"))
  buttons = tab.bounding_boxes(css(".walls button")).map(box => (box.width, box.height))

  tab.click("Look back")
  expect says(tab, ".happening") == "Time stands still while you look back. Today is in year 13."
  expect says(tab, "#promise") == "" and not tab.is_visible(css("progress"))
  expect tab.bounding_boxes(css(".walls button")).map(box => (box.width, box.height)) == buttons

  tab.click("Back to today")
  expect says(tab, "#promise") == promised and tab.is_visible(css("progress"))
  tab.click("Next year")
  expect says(tab, "#promise") == promised
}
