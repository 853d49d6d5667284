import test_tabs { BrowserTab, becomes_true, css, wait }
import vectors { vec2 }
import ./helpers {
  Account, account, begin_again, figure_one, figure_two, measure_of, open_plate, pass_decades,
  reload, says, slide_to, years_credited,
}

with test_tabs

fn open_paused(decades: Int) -> BrowserTab {
  tab = open_plate(address: "/?town=21")
  tab.click("Pause")
  pass_decades(tab, decades)
  tab
}

// The arrow from the oldest coat crosses this row, to the left of the wedge.
fn has_arrow(tab: BrowserTab) -> Bool {
  wait(500ms)
  row = List.filled_by(25, step => figure_two.color_at(tab, vec2(70.0 + F64(step), 265.0)))
  row.any(color => color.r > color.b + 80)
}

test "the timeline opens at the latest stop, and each stop has its own day's slice" {
  set_time_limit(3m)
  tab = open_paused(6)
  tab.click("Look back")
  expect says(tab, "#year") == "Year 72, after the rains"
  expect account(tab) == Account { spread: 753, taken: 302, left: 451, coats: 68 }
  expect tab.is_disabled("Later stop") and tab.is_disabled("Latest stop")
  slide_to(tab, 40, "before")
  expect account(tab) == Account { spread: 471, taken: 180, left: 291, coats: 38 }
  expect says(tab, "#coat") == "The coat of year 40"
  slide_to(tab, 13, "before")
  expect account(tab) == Account { spread: 150, taken: 73, left: 77, coats: 11 }
  tab.click("Later stop")
  expect says(tab, "#year") == "Year 13, after the rains"
  expect account(tab) == Account { spread: 150, taken: 84, left: 66, coats: 11 }
  tab.click("First stop")
  expect (says(tab, "#year"), says(tab, "#coat")) == ("Bare brick", "")
  expect says(tab, "#account") == "The brick is waiting for its first coat."
  expect tab.is_disabled("Earlier stop") and tab.is_disabled("First stop")

  // A stop's note knows nothing of later years.
  slide_to(tab, 2, "after")
  expect account(tab) == Account { spread: 24, taken: 14, left: 10, coats: 1 }
  expect says(tab, "#coat") == "The coat of year 2"
  expect says(tab, "#child").ends_with("Salif is 7 now, and takes over as mason here in year 17.")
  expect tab.count(css("#child button")) == 0 and tab.is_disabled("Newer coat")
  expect not has_arrow(tab)
  tab.click("Back to today")
  expect (says(tab, "#year"), says(tab, "#paused")) == ("Year 73", "(Paused.)")
  expect says(tab, "#child").ends_with("Salif grew up to spread the coat of year 17.")
  expect has_arrow(tab)

  // Nor does it know that its coat will be lost.
  tab.click("south wall")
  tab.click("Look back")
  slide_to(tab, 53, "after")
  expect account(tab) == Account { spread: 748, taken: 471, left: 277, coats: 39 }
  expect measure_of(tab, 49) == "It went on 12 mm thick, and the rains left 4."
  slide_to(tab, 54, "after")
  expect account(tab) == Account { spread: 753, taken: 481, left: 272, coats: 37 }
  expect says(tab, "#coat") == "The coat of year 54"
  expect measure_of(tab, 49)
    == "It went on 12 mm thick, and the rains of year 54 took the last of it."
}

test "the keys step and jump, from the slider or a button, and the slider can be dragged" {
  set_time_limit(2m)
  tab = open_plate()
  tab.press_in("Look back", "enter")
  for (key, heading) in [
    ("right", "Year 12, after the rains"),
    ("left", "Year 12, before the rains"),
    ("left", "Year 11, after the rains"),
    ("home", "Bare brick"),
    ("left", "Bare brick"),
    ("right", "Year 1, before the rains"),
    ("end", "Year 12, after the rains"),
  ] {
    tab.press(key)
    expect says(tab, "#year") == heading
  }

  tab.click("Earlier stop")
  tab.press("left")
  expect says(tab, "#year") == "Year 11, after the rains"

  slider = tab.bounding_box(css("#stops"))
  tab.point_at(css("#stops"), slider.width - 2.0, slider.height / 2.0)
  tab.pointer_down()
  tab.point_at(css("#stops"), slider.width / 2.0, slider.height / 2.0)
  expect says(tab, "#year") == "Year 6, after the rains"
  tab.pointer_up()
  expect tab.bounding_box(css("#stops")) == slider

  tab.press_in("Back to today", "enter")
  expect tab.is_focused("Look back")
}

test "with Ctrl or Command, the timeline leaves its keys to the browser" {
  set_time_limit(2m)
  tab = open_plate(address: "/?town=21")
  tab.click("Look back")
  tab.focus("Earlier stop")
  for key in ["ctrl+left", "ctrl+home", "meta+home"] {
    tab.press(key)
    expect says(tab, "#year") == "Year 12, after the rains"
  }

  tab.press("home")
  expect says(tab, "#year") == "Bare brick"
}

test "time stands still, and a touch only moves the slice" {
  set_time_limit(5m)
  tab = open_plate(address: "/?town=21")
  wait(12s)
  left = (tab.attribute(css(".today"), "style"), says(tab, "#happening"))
  tab.click("Look back")
  expect says(tab, "#year") == "Year 12, after the rains"
  expect account(tab) == Account { spread: 137, taken: 73, left: 64, coats: 10 }
  expect says(tab, ".stage .hint").contains("calls nobody and promises nothing")
  for control in ["Pause", "Next year", "Let ten years pass"] { expect not tab.is_visible(control) }
  figure_one.click(tab, vec2(690.0, 380.0))
  expect says(tab, "#whereabouts").contains("north tower")
  tab.click("south tower")
  tab.click("west wall")
  slide_to(tab, 5, "before")
  expect account(tab) == Account { spread: 92, taken: 25, left: 67, coats: 5 }
  tab.set_frame_rate(1)
  wait(2m)
  tab.set_frame_rate(4)

  tab.click("Back to today")
  expect (tab.attribute(css(".today"), "style"), says(tab, "#happening")) == left
  expect (says(tab, "#year"), says(tab, "#paused"), says(tab, "#promise")) == ("Year 13", "", "")
  expect says(tab, "#whereabouts").contains("west wall")
  pass_decades(tab, 1)
  for wall in ["west wall", "south tower", "north tower"] {
    tab.click("Look back")
    tab.click(wall)
    tab.click("Back to today")
    expect years_credited(tab).is_empty()
  }
}

test "looking back ends a hurry and answers its touch, and a reload or a new town ends the look" {
  set_time_limit(3m)
  tab = open_plate(address: "/")
  tab.click("Let ten years pass")
  wait(750ms)
  tab.click("north wall")
  tab.click("Look back")
  expect says(tab, "#year") == "Year 14, after the rains"
  tab.click("First stop")
  wait(2s)
  reload(tab)
  expect (says(tab, "#year"), says(tab, "[aria-current=true]")) == ("Year 15", "north wall")

  tab.click("Look back")
  begin_again(tab)
  expect says(tab, "#year") == "Year 1" and tab.is_visible("Pause")
  tab.click("Look back")
  expect (says(tab, "#year"), tab.attribute(css("#stops"), "max")) == ("Bare brick", "0")
  expect tab.is_disabled("Earlier stop") and tab.is_disabled("Later stop")
}

test "a lost coat can be seen new, and is still the one that's chosen back in today" {
  set_time_limit(2m)
  tab = open_paused(0)
  figure_two.click(tab, vec2(134.0, 205.5))
  tab.click("See it new")
  expect says(tab, "#year") == "Year 6, before the rains"
  expect account(tab) == Account { spread: 62, taken: 27, left: 35, coats: 5 }
  expect says(tab, "#measure") == "It went on 9 mm thick, and the rains have taken none of it."
  expect not tab.is_visible("See it new")
  tab.click("Later stop")
  expect account(tab) == Account { spread: 62, taken: 37, left: 25, coats: 4 }
  expect says(tab, "#coat") == "The coat of year 6"
  tab.click("Older coat")
  tab.click("See it new")
  expect says(tab, "#year") == "Year 5, before the rains"

  tab.click("Back to today")
  expect says(tab, "#coat") == "The coat of year 6"
  tab.click("Newer coat")
  for year in reverse 1..=6 {
    tab.click("Older coat")
    expect says(tab, "#coat") == "The coat of year {year}"
  }
}

test "this year's coat can be seen new only once its rains have begun" {
  set_time_limit(5m)
  tab = open_plate(address: "/?town=21")
  wait(12s)
  expect tab.is_visible("See it new")
  _ = measure_of(tab, 13)
  expect becomes_true(80s, () => {
    are_raining = says(tab, "#happening").starts_with("The rains")
    expect tab.is_visible("See it new") == are_raining
    are_raining
  })

  tab.click("See it new")
  expect says(tab, "#year") == "Year 13, before the rains" and tab.is_disabled("Later stop")
}

test "seeing a coat new amid hurried years ends the hurry" {
  set_time_limit(2m)
  tab = open_plate(address: "/?town=21")
  tab.click("Let ten years pass")
  wait(1s)
  tab.click("See it new")
  expect says(tab, "#year") == "Year 2, before the rains"
  tab.click("Back to today")
  wait(2s)
  expect (says(tab, "#year"), says(tab, "#paused")) == ("Year 16", "")
}
