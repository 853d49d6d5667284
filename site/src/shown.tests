import test_tabs { BrowserTab, TestColor, becomes_true, css, wait }
import vectors { vec2 }
import ./drawing/wet
import ./helpers { Account, account, bar, figure_one, figure_two, open_plate, says }
import ./mosque/mosque { Mosque }
import ./rules/town { Spot }

with test_tabs

test "on the day that hurried years are drawn, no wall is begun and no spot is wet" {
  expect Wall.all.all(wall => day_before_work.progress(wall) == 0.0)
  expect Mosque().places.all(place => wet.wetness(Spot { place }, day_before_work) == 0.0)
}

test "on the day that stops are drawn, the work is done and every wall is dry" {
  expect day_of_rest.phase() == :drying and day_of_rest.promised is none
  expect Mosque().places.all(place => wet.wetness(Spot { place }, day_of_rest) == 0.0)
}

test "hurried years show no work and no pause, and a paused town is paused again after them" {
  set_time_limit(3m)
  tab = open_plate(address: "/?town=21")
  wait(10500ms)
  tab.click("Pause")
  expect bar(tab, :south_tower) == 1.0
  tab.click("Next year")
  tab.click("Let ten years pass")
  for _ in 0..14 {
    expect Wall.all.all(wall => bar(tab, wall) == 0.0) and says(tab, "[aria-current=true]") == ""
    expect says(tab, ".happening") == "The years go by, each with its coat and its rains."
    expect says(tab, ".pause") == "Pause"
    wait(250ms)
  }

  wait(1s)
  expect (says(tab, "#year"), says(tab, "#paused"), says(tab, ".pause"))
    == ("Year 24", "(Paused.)", "Go on")
  expect says(tab, "#account")
    == "Of 271 mm spread here, the rains have taken 124, leaving 147 in 21 coats."
}

test "a stop shows neither the bars nor the promise, which stands until its year has ended" {
  set_time_limit(3m)
  promised = "The south tower is done for this year. Next year they will begin there."
  tab = open_plate(address: "/?town=21")
  wait(10500ms)
  tab.click("south tower")
  expect says(tab, "#promise") == promised and tab.is_visible(css("progress"))
  buttons = tab.bounding_boxes(css(".walls button")).map(box => (box.width, box.height))

  tab.click("Look back")
  expect says(tab, ".happening") == "Time stands still while you look back. Today is in year 13."
  expect says(tab, "#promise") == "" and not tab.is_visible(css("progress"))
  expect tab.bounding_boxes(css(".walls button")).map(box => (box.width, box.height)) == buttons

  tab.click("Back to today")
  expect says(tab, "#promise") == promised and tab.is_visible(css("progress"))
  tab.click("Next year")
  expect says(tab, "#promise") == promised
}

// In year 13 of town 21, these are the south wall and its newest coat, once it has been chosen.
fn south_walls_colors(tab: BrowserTab) -> (TestColor, TestColor) {
  (figure_one.color_at(tab, vec2(520.0, 425.0)), figure_two.color_at(tab, vec2(134.0, 76.0)))
}

// The wall has this color before it's plastered, and the coat has this one when it's long dry.
const dry_colors =
  (TestColor { r: 198, g: 145, b: 82, a: 255 }, TestColor { r: 224, g: 183, b: 118, a: 255 })

fn pause_as_the_rains_begin(tab: BrowserTab) {
  expect becomes_true(80s, () => says(tab, "#happening").starts_with("The rains"))
  tab.click("Pause")
}

test "in a year that's only watched, the last wall is pale in both figures as the rains begin" {
  set_time_limit(5m)
  tab = open_plate(address: "/?town=21")
  pause_as_the_rains_begin(tab)
  expect says(tab, "#account")
    == "Of 150 mm spread here, the rains have taken 73, leaving 77 in 11 coats."
  tab.click("south wall")
  wait(2s)
  expect south_walls_colors(tab) == dry_colors
}

test "both figures show a stop dry, whether today is wet with mud or with rain" {
  set_time_limit(5m)
  tab = open_plate(address: "/?town=21")
  (cone, cloud, over_slice) = (vec2(384.0, 203.0), vec2(760.0, 60.0), vec2(134.0, 76.0))
  wait(9s)
  expect figure_one.color_at(tab, cone).r < 130
  tab.click("Look back")
  wait(500ms)
  expect figure_one.color_at(tab, cone).r > 190 and says(tab, "[aria-current=true]") == ""
  expect figure_two.color_at(tab, over_slice).r > 190

  tab.click("Back to today")
  tab.set_frame_rate(4)
  expect becomes_true(80s, () => says(tab, "#happening").starts_with("The rains"))
  expect figure_one.color_at(tab, cloud).a == 255
  tab.click("Look back")
  wait(500ms)
  expect says(tab, "#year") == "Year 13, before the rains"
  expect account(tab) == Account { spread: 150, taken: 73, left: 77, coats: 11 }
  expect figure_one.color_at(tab, cloud).a == 0
}
