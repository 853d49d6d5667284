// What the visitor's calls and the town's promises earn, as the page shows it.
import test_tabs { BrowserTab, wait }
import vectors { vec2 }
import ./drawing/rings { Wedge }
import ./helpers {
  Account, account, at_depth, begin_again, figure_two, measure_of, open_plate, pass_decades, says,
  slide_to, years_credited,
}

with test_tabs

test "a visitor is remembered only in the coat that they called the town for" {
  set_time_limit(2m)
  tab = open_plate()
  tab.click("south tower")
  tab.click("Next year")
  wait(1s)
  figure_two.point_at(tab, at_depth(135.0, span: 160.0))
  expect says(tab, "#visitor") == "You called the town to this wall, and lent a hand."
  expect figure_two.color_at(tab, vec2(76.0, 69.0)).b > 200
  figure_two.point_at(tab, at_depth(125.0, span: 160.0))
  expect says(tab, "#visitor") == ""
}

test "a visitor is remembered only on the wall that they called the town to, and only in that town" {
  set_time_limit(2m)
  tab = open_plate()
  tab.click("Pause")
  tab.click("north wall")
  tab.click("Next year")
  wait(1s)
  tab.click("south tower")
  tab.click("Next year")
  wait(1s)
  expect years_credited(tab) == ["The coat of year 14"]
  tab.click("north wall")
  expect years_credited(tab) == ["The coat of year 13"]

  // This call is still waiting when the town is left behind.
  tab.click("Let ten years pass")
  tab.click("south tower")
  begin_again(tab)
  tab.click("Pause")
  pass_decades(tab, 2)
  expect years_credited(tab).is_empty()
  expect says(tab, "#coat") == "The coat of year 20"
}

test "a lost year that the visitor helped with names them" {
  set_time_limit(2m)
  tab = open_plate(address: "/?town=21")
  tab.click("south wall")
  pass_decades(tab, 1)
  expect years_credited(tab) == ["The coat of year 13"]
  expect measure_of(tab, 13).ends_with("and the rains of year 13 took the last of it.")
}

test "a touch while the years hurry by counts for the year in which they stop, and no other" {
  set_time_limit(2m)
  tab = open_plate()
  tab.click("Pause")
  tab.click("Let ten years pass")
  tab.click("north wall")
  wait(4s)
  tab.click("Next year")
  wait(1s)
  tab.click("Next year")
  wait(1s)
  expect years_credited(tab) == ["The coat of year 23"]
}

test "a wall that's touched after its coat comes first next year" {
  set_time_limit(2m)
  tab = open_plate()
  tab.click("west wall")
  wait(16s)
  tab.click("west wall")
  expect says(tab, "#promise")
    == "The west wall is done for this year. Next year they will begin there."
  tab.click("Next year")
  wait(1s)
  expect (says(tab, "#year"), says(tab, "[aria-current=true]")) == ("Year 14", "west wall")
  expect says(tab, "#promise") == ""
}

test "a promise's handprint is drawn in next year's coat, and not in the one that was finished" {
  set_time_limit(2m)
  tab = open_plate()
  wait(9s)
  tab.click("south tower")
  expect says(tab, "#promise").starts_with("The south tower is done for this year.")
  tab.click("Next year")
  wait(1s)

  // A handprint in the coat of year 13 would be white here.
  expect 60 < figure_two.color_at(tab, vec2(76.0, 69.0)).b < 150
  tab.click("Next year")
  wait(1s)
  expect figure_two.color_at(tab, Wedge { span: 160.0 }.point(143.0, -0.12)).b > 200
  expect years_credited(tab) == ["The coat of year 14"]
  expect says(tab, "#coat") == "The coat of year 14"
}

test "a promise earns the next year's coat and no later one, even when the years are hurried" {
  set_time_limit(2m)
  tab = open_plate(address: "/?town=21")
  wait(12s)
  tab.click("south tower")
  pass_decades(tab, 1)
  expect says(tab, "#year") == "Year 23"
  expect years_credited(tab) == ["The coat of year 14"]
  expect measure_of(tab, 14) == "It went on 19 mm thick, and the rains left 15."
}

test "a promise is kept though the town is called away, and one that was replaced earns nothing" {
  set_time_limit(3m)
  tab = open_plate(address: "/?town=21")
  wait(20s)
  tab.click("south tower")
  tab.click("middle tower")
  tab.click("Next year")
  wait(1s)
  expect says(tab, "#happening")
    == "The children tread the mud until it is ready for the middle tower."
  tab.click("west wall")
  pass_decades(tab, 1)
  expect years_credited(tab) == ["The coat of year 14"]
  expect measure_of(tab, 14) == "It went on 16 mm thick, and the rains left 12."
  tab.click("middle tower")
  expect years_credited(tab) == ["The coat of year 14"]
  expect measure_of(tab, 14) == "It went on 20 mm thick, and the rains left 16."
  tab.click("south tower")
  expect years_credited(tab).is_empty()
}

// Nothing else in the slice is as white as a handprint's palm.
fn has_handprint(tab: BrowserTab, year: Int, span: F64) -> Bool {
  wait(500ms)
  palms = List.filled_by(span.to_int_clamped() / 2, step => {
    Wedge { span }.point(2.0 * F64(step), -0.26 + 0.07 * F64(year % 3))
  })

  palms.any(palm => figure_two.color_at(tab, palm).b > 200)
}

test "a handprint that the rains took is seen again at its own stop, and at no other" {
  set_time_limit(3m)
  tab = open_plate(address: "/?town=21")
  tab.click("south wall")
  tab.click("Pause")
  pass_decades(tab, 1)
  _ = measure_of(tab, 13)
  expect says(tab, "#visitor") != "" and not has_handprint(tab, 13, 180.0)
  tab.click("See it new")
  expect account(tab) == Account { spread: 241, taken: 142, left: 99, coats: 8 }
  expect has_handprint(tab, 13, 120.0)
  tab.click("Later stop")
  expect account(tab) == Account { spread: 241, taken: 163, left: 78, coats: 7 }
  expect not has_handprint(tab, 13, 100.0)
  expect says(tab, "#visitor") != ""
  slide_to(tab, 12, "after")
  expect says(tab, "#visitor") == "" and not has_handprint(tab, 13, 100.0)
}
