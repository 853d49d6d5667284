import test_tabs { BrowserTab, TestColor, becomes_true, css, wait }
import vectors { vec2 }
import ./helpers { begin_again, blank_tab, figure_one, figure_two, open_plate, says }

with test_tabs

test "ten years pass for each press, even if the first ten are still passing" {
  set_time_limit(2m)
  tab = open_plate()
  expect tab.texts(css("#year")) == ["Year 13"]
  tab.click("Let ten years pass")
  wait(1s)
  tab.click("Let ten years pass")
  wait(7s)
  expect tab.texts(css("#year")) == ["Year 33"]
}

test "beginning again asks first, and then leaves nothing of the old town" {
  set_time_limit(2m)
  tab = open_plate()
  tab.click("Newer coat")
  tab.click("Begin again from bare brick")
  tab.click("Cancel")
  expect says(tab, "#year") == "Year 13"

  tab.click("Let ten years pass")
  begin_again(tab)
  wait(1s)
  expect (says(tab, "#year"), says(tab, "#coat")) == ("Year 1", "")
  expect says(tab, "#account") == "The brick is waiting for its first coat."
  wait(5s)
  expect says(tab, "#coat") == "The coat of year 1"
}

test "Pause stops the years as they hurry by" {
  set_time_limit(2m)
  tab = open_plate()
  tab.click("Let ten years pass")
  wait(1s)
  tab.click("Pause")
  wait(3s)
  expect (says(tab, "#year"), says(tab, "#paused")) == ("Year 16", "(Paused.)")
}

test "a paused page can be stepped a year at a time" {
  set_time_limit(2m)
  tab = open_plate()
  tab.click("Pause")
  tab.click("Next year")
  wait(1s)
  expect says(tab, "#year") == "Year 14" and tab.is_visible("Go on")
}

test "a wall that's touched while the years hurry by is where the town is found afterward" {
  set_time_limit(2m)
  tab = open_plate()
  tab.click("Let ten years pass")
  tab.click("north wall")
  wait(4s)
  expect says(tab, "#happening")
    == "The children tread the mud until it is ready for the north wall."
}

test "time keeps its pace when frames come faster than ticks" {
  set_time_limit(2m)
  tab = open_plate()
  tab.set_frame_rate(50)

  // The mud is ready three seconds into the year, and half a second has gone already.
  wait(2200ms)
  expect says(tab, "#happening").starts_with("The children tread")
  wait(800ms)
  expect says(tab, "#happening").starts_with("The masons climb")
}

test "a touch while the years hurry by isn't lost if Pause stops them" {
  set_time_limit(2m)
  tab = open_plate()
  tab.click("Let ten years pass")
  tab.click("west wall")
  tab.click("Pause")
  expect says(tab, "[aria-current=true]") == "west wall"
}

// In year 13 of town 21, these are the south wall and its newest coat, once it has been chosen.
fn south_walls_colors(tab: BrowserTab) -> (TestColor, TestColor) {
  (figure_one.color_at(tab, vec2(520.0, 425.0)), figure_two.color_at(tab, vec2(134.0, 76.0)))
}

// The wall has this color before it's plastered, and the coat has this one when it's long dry.
const dry_colors =
  (TestColor { r: 198, g: 145, b: 82, a: 255 }, TestColor { r: 224, g: 183, b: 118, a: 255 })

fn pause_as_the_rains_begin(tab: BrowserTab) {
  expect becomes_true(80s, () => says(tab, "#happening").starts_with("The rains"))
  tab.click("Pause")
}

test "in a year that's only watched, the last wall is pale in both figures as the rains begin" {
  set_time_limit(5m)
  tab = open_plate(address: "/?town=21")
  pause_as_the_rains_begin(tab)
  expect says(tab, "#account")
    == "Of 150 mm spread here, the rains have taken 73, leaving 77 in 11 coats."
  tab.click("south wall")
  wait(2s)
  expect south_walls_colors(tab) == dry_colors
}

test "the page fits a phone" {
  tab = open_plate()
  tab.resize(340, 700)
  expect not tab.overflows_horizontally(css("html"))
  tab.click("Look back")
  expect not tab.overflows_horizontally(css("html"))
}

fn is_on_first_screen(tab: BrowserTab, selector: Str) -> Bool {
  box = tab.bounding_box(css(selector))
  box.x >= 0.0 and box.y >= 0.0 and box.x + box.width <= 390.0 and box.y + box.height <= 800.0
}

test "on a phone, the mosque and the slice are on one screen, with the timeline when it's open" {
  set_time_limit(2m)
  tab = blank_tab()
  tab.add_touch_screen()
  tab.resize(390, 800)
  tab.visit("/?town=21")
  wait(20s)
  tab.click("middle tower")
  tab.click("Pause")
  expect says(tab, "#promise") != ""
  for part in ["h1", ".calendar", "#mosque", ".walls", "#promise", "#slice"] {
    expect is_on_first_screen(tab, part)
  }

  tab.click("Look back")
  for part in ["h1", ".timeline", "#mosque", ".walls", "#slice"] {
    expect is_on_first_screen(tab, part)
  }

  // This link is far down the page.
  tab.click("See it new")
  for part in [".timeline", "#mosque", "#slice"] { expect is_on_first_screen(tab, part) }
}

test "on a phone, the longest line under Figure 1 doesn't push the slice down" {
  set_time_limit(2m)
  tab = open_plate(address: "/?town=21")
  tab.resize(390, 800)
  top = tab.bounding_box(css("#slice")).y.round()
  wait(12s)
  for control in ["middle tower", "south tower", "Pause"] { tab.click(control) }
  expect says(tab, "#happening").contains("take their time") and says(tab, "#promise") != ""
  expect tab.bounding_box(css("#slice")).y.round() == top and is_on_first_screen(tab, "#slice")
}

test "nothing breaks when things are pressed at random" {
  set_time_limit(5m)
  tab = open_plate()
  tab.set_frame_rate(1)
  tab.run_random_steps(30)
  if tab.is_visible("Back to today") { tab.click("Back to today") }
  expect tab.is_visible("Let ten years pass")
}
