import test_tabs { BrowserTab, css, wait }
import ./helpers { blank_tab, open_plate, says }

with test_tabs

test "the example in README.md goes as it says" {
  set_time_limit(2m)
  tab = open_plate(address: "/?town=21")
  for control in ["Pause", "west wall", "Let ten years pass"] { tab.click(control) }
  wait(4s)
  expect says(tab, "#year") == "Year 23"
  expect says(tab, "#account")
    == "Of 310 mm spread here, the rains have taken 122, leaving 188 in 21 coats."
}

test "the page fits a phone" {
  tab = open_plate()
  tab.resize(340, 700)
  expect not tab.overflows_horizontally(css("html"))
  tab.click("Look back")
  expect not tab.overflows_horizontally(css("html"))
}

fn is_on_first_screen(tab: BrowserTab, selector: Str) -> Bool {
  box = tab.bounding_box(css(selector))
  box.x >= 0.0 and box.y >= 0.0 and box.x + box.width <= 390.0 and box.y + box.height <= 800.0
}

test "on a phone, the mosque and the slice are on one screen, with the timeline when it's open" {
  set_time_limit(2m)
  tab = blank_tab()
  tab.add_touch_screen()
  tab.resize(390, 800)
  tab.visit("/?town=21")
  wait(20s)
  tab.click("middle tower")
  tab.click("Pause")
  expect says(tab, "#promise") != ""
  for part in ["h1", ".calendar", "#mosque", ".walls", "#promise", "#slice"] {
    expect is_on_first_screen(tab, part)
  }

  tab.click("Look back")
  for part in ["h1", ".timeline", "#mosque", ".walls", "#slice"] {
    expect is_on_first_screen(tab, part)
  }

  // This link is far down the page.
  tab.click("See it new")
  for part in [".timeline", "#mosque", "#slice"] { expect is_on_first_screen(tab, part) }
}

test "on a phone, the longest line under Figure 1 doesn't push the slice down" {
  set_time_limit(2m)
  tab = open_plate(address: "/?town=21")
  tab.resize(390, 800)
  top = tab.bounding_box(css("#slice")).y.round()
  wait(12s)
  for control in ["middle tower", "south tower", "Pause"] { tab.click(control) }
  expect says(tab, "#happening").contains("take their time") and says(tab, "#promise") != ""
  expect tab.bounding_box(css("#slice")).y.round() == top and is_on_first_screen(tab, "#slice")
}

test "nothing breaks when things are pressed at random" {
  set_time_limit(5m)
  tab = open_plate()
  tab.set_frame_rate(1)
  tab.run_random_steps(30)
  if tab.is_visible("Back to today") { tab.click("Back to today") }
  expect tab.is_visible("Let ten years pass")
}
