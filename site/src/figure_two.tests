import test_tabs { BrowserTab, css, wait }
import vectors { vec2 }
import ./drawing/flat { Point }
import ./helpers {
  Account, account, at_depth, figure_two, open_plate, pass_decades, says, slide_to,
}
import ./rules/plaster { Seam }
import ./rules/season { Wall }

with test_tabs

// The numbers here were worked out apart from the page, from town 7's mud and rains. These are the
// coats at the spot that it opens on, in millimeters:
//
//     year      1   2   3   4   5   6   7   8   9  10  11  12  13
//     spread   17  19  13  15  15  18  11  18  12  16  17  12  15
//     washed    8   5   4   5   4   2   3   5   2  10   3   3   4

test "the slice gains a dark coat as it's spread, and loses what the rains take" {
  set_time_limit(2m)
  tab = open_plate()
  expect says(tab, "#whereabouts") == "A slice at A, on the south tower, 3.9 m up and facing east."
  expect says(tab, "#account")
    == "Of 183 mm spread here, the rains have taken 54, leaving 129 in 12 coats."
  expect figure_two.color_at(tab, at_depth(127.0)).a == 255
  expect figure_two.color_at(tab, at_depth(136.0)).a == 0

  wait(6s)
  expect says(tab, "#account")
    == "Of 198 mm spread here, the rains have taken 54, leaving 144 in 13 coats."
  expect 80 < figure_two.color_at(tab, at_depth(142.0, span: 160.0)).r < 130

  tab.click("Next year")
  wait(1s)
  expect says(tab, "#account")
    == "Of 198 mm spread here, the rains have taken 58, leaving 140 in 13 coats."
  expect figure_two.color_at(tab, at_depth(142.0, span: 160.0)).a == 0
  expect figure_two.color_at(tab, at_depth(138.0, span: 160.0)).r > 190
}

test "the slice moves to the wall that's chosen" {
  tab = open_plate()
  tab.click("south wall")
  expect says(tab, "#whereabouts")
    == "A slice at A, on the south wall, 3.2 m up and facing into the wind."
  tab.click("north wall")
  expect says(tab, "#whereabouts")
    == "A slice at A, on the north wall, 3.2 m up and facing away from the wind."
  tab.click("west wall")
  expect says(tab, "#whereabouts") == "A slice at A, on the west wall, 3.7 m up and facing west."
}

test "pointing at each layer tells its year and what's left of it" {
  tab = open_plate()
  tab.click("Pause")
  var base = 0
  for index, left in [9, 14, 9, 10, 11, 16, 8, 13, 10, 6, 14, 9] {
    figure_two.point_at(tab, at_depth(F64(base) + F64(left) / 2.0))
    expect says(tab, "#coat") == "The coat of year {index + 1}"
    expect says(tab, "#measure").ends_with("and the rains left {left}.")
    base += left
  }

  expect says(tab, "#mason")
    == "Bintou Fofana, aged 25, spread it, building up the foot of the wall."
}

test "the child who carried baskets for an early coat is the mason of a later one" {
  set_time_limit(2m)
  tab = open_plate()
  expect says(tab, "#child")
    == "Amadou Karabenta, aged 6, carried the baskets. "
      + "Amadou is 18 now, and takes over as mason here in year 17."
  tab.click("Let ten years pass")
  wait(4s)
  tab.click("the coat of year 17.")
  expect says(tab, "#mason")
    == "Amadou Karabenta, aged 22, spread it, working thin and even. "
      + "As a child, Amadou carried baskets for the coat of year 1."
}

fn is_red_at(tab: BrowserTab, point: Point) -> Bool {
  color = figure_two.color_at(tab, point)
  color.r > 150 and color.g < 110
}

test "a clicked coat is framed in red and comes back when the pointer leaves, until the slice moves" {
  set_time_limit(2m)
  tab = open_plate()
  figure_two.click(tab, at_depth(60.0))
  figure_two.point_at(tab, at_depth(15.0))
  expect says(tab, "#coat") == "The coat of year 2"
  tab.hover("Pause")
  wait(500ms)
  expect says(tab, "#coat") == "The coat of year 6"

  // The coat of year 6 lies from 53 to 69 mm, and that of year 2 from 9 to 23.
  expect [8.0, 15.0, 24.0, 52.0, 60.0, 70.0].filter(depth => is_red_at(tab, at_depth(depth)))
    == [52.0, 70.0]
  tab.click("east wall")
  expect says(tab, "#coat") == "The coat of year 1"
}

test "a chosen coat keeps its own color, wet or dry" {
  set_time_limit(2m)
  tab = open_plate()
  wait(6s)
  tab.click("Pause")
  wait(1s)
  (depth, year) = each((136.0, 13), (97.0, 9))
  point = at_depth(depth, span: 160.0)
  unchosen = figure_two.color_at(tab, point)
  figure_two.click(tab, point)
  wait(500ms)
  expect says(tab, "#coat") == "The coat of year {year}"
  expect figure_two.color_at(tab, point) == unchosen and (unchosen.r < 130) == (year == 13)
}

test "the arrows step through the coats, and stop at the ends" {
  tab = open_plate()
  expect tab.is_disabled("Older coat")
  tab.click("Newer coat")
  expect says(tab, "#coat") == "The coat of year 2"
  for _ in 0..12 { tab.press_in(css("#slice"), "up") }
  expect says(tab, "#coat") == "The coat of year 12" and tab.is_disabled("Newer coat")
  tab.press_in(css("#slice"), "down")
  tab.click("Older coat")
  expect says(tab, "#coat") == "The coat of year 10"
}

// Amadou's thin coat of year 19 met rains that took 11 mm.
test "the arrows step through a year whose coat the rains took whole" {
  set_time_limit(2m)
  tab = open_plate()
  tab.click("Let ten years pass")
  wait(4s)
  tab.click("the coat of year 17.")
  tab.click("Newer coat")
  tab.click("Newer coat")
  expect says(tab, "#coat") == "The coat of year 19"
  expect says(tab, "#measure").ends_with("and the rains of year 19 took the last of it.")
  tab.press_in(css("#slice"), "up")
  expect says(tab, "#coat") == "The coat of year 20"
}

test "the note opens at the oldest surviving coat, and steps back to a lost first year" {
  tab = open_plate(address: "/?town=21")
  expect says(tab, "#coat") == "The coat of year 2"
  tab.click("Older coat")
  expect says(tab, "#measure")
    == "It went on 10 mm thick, and the rains of year 1 took the last of it."
  expect tab.is_disabled("Older coat")
}

test "another wall has its own masons" {
  tab = open_plate()
  expect says(tab, "#mason").starts_with("Fanta Sanogo, aged 22,")
  tab.click("west wall")
  expect says(tab, "#mason").starts_with("Mamadou Samaké, aged 26,")
}

test "the scale bar is as long as two centimeters of plaster" {
  tab = open_plate()
  expect figure_two.color_at(tab, vec2(8.0, 334.0 - 38.0)).a > 0
  expect figure_two.color_at(tab, vec2(8.0, 334.0 - 43.0)).a == 0
}

test "a click chooses the very coat that's pointed at, even when the rings are thin" {
  set_time_limit(3m)
  tab = open_plate()
  tab.click("Pause")
  pass_decades(tab, 3)
  var pointed_at = Set<Text>()
  for step in 0..40 {
    figure_two.point_at(tab, vec2(134.0, 60.0 + 0.45 * F64(step)))
    coat = says(tab, "#coat")
    pointed_at.add(coat)
    tab.pointer_down()
    tab.pointer_up()
    expect says(tab, "#coat") == coat
  }

  expect pointed_at.size >= 3
}

test "a tap chooses a coat, and a touch that the browser cancels doesn't" {
  tab = open_plate()
  finger = figure_two.pixel(tab, at_depth(60.0))
  tab.finger_down(css("#slice"), finger.x, finger.y)
  tab.cancel_touch()
  expect says(tab, "#coat") == "The coat of year 1"
  tab.finger_down(css("#slice"), finger.x, finger.y)
  tab.finger_up()
  wait(500ms)
  expect says(tab, "#coat") == "The coat of year 6"
}

test "pointing follows the slice's scale as the wall thickens, in a window of any width" {
  set_time_limit(2m)
  tab = open_plate()
  tab.resize(each(1280, 600), 1600)
  tab.click("Pause")
  tab.click("Next year")
  wait(1s)
  for (depth, year) in [(4.0, 1), (127.0, 12), (131.0, 13), (138.0, 13)] {
    figure_two.point_at(tab, at_depth(depth, span: 160.0))
    expect says(tab, "#coat") == "The coat of year {year}"
  }
}

// A hairline may fall on either side of a pixel's edge.
fn has_ink_near(tab: BrowserTab, point: Point) -> Bool {
  [-1.0, 0.0, 1.0].any(down => figure_two.color_at(tab, point + vec2(0.0, down)).a > 0)
}

test "the dashes show where the outer coat reached, and a bracket ends with its mason's last coat" {
  set_time_limit(2m)
  tab = open_plate()
  drawn = Wedge { span: 140.0 }

  // The coat of year 12 went on 12 mm thick, over 120.
  expect has_ink_near(tab, drawn.point(132.0, 0.01))

  // Fanta's last coat, of year 8, ends at 90 mm, and those beside it at 77 and 100.
  ticks = [77.0, 90.0, 100.0].map(depth => drawn.point(depth, rings.half_angle) + vec2(4.5, 1.5))
  expect ticks.map(tick => has_ink_near(tab, tick)) == [false, true, false]
}

test "the caption explains the dashed line just while it's drawn" {
  set_time_limit(2m)
  tab = open_plate()
  explained = "The dashed line shows how far the outer coat reached when new."
  expect says(tab, "#dashes") == explained
  wait(6s)
  expect says(tab, "#dashes") == ""
  tab.click("Let ten years pass")
  for _ in 0..8 {
    wait(250ms)
    expect says(tab, "#dashes") == ""
  }

  wait(2s)
  expect says(tab, "#dashes") == explained
}

fn is_blue_at(tab: BrowserTab, depth: Int, span: F64) -> Bool {
  color = figure_two.color_at(tab, at_depth(F64(depth), span: span))
  color.b > color.r
}

// By year 23, the coat of year 17 lies from 163 to 168 mm, and that of year 20 begins at 171.
test "a blue seam is drawn where a year was lost, and the arrow lands on the child's first coat" {
  set_time_limit(2m)
  tab = open_plate()
  tab.click("Pause")
  pass_decades(tab, 1)
  seams = List.filled_by(20, step => 161 + step).filter(depth => is_blue_at(tab, depth, 200.0))
  expect seams == [171]
  expect has_ink_near(tab, Wedge { span: 200.0 }.point(165.5, -rings.half_angle) - vec2(3.0, 0.0))
}

test "a lost year has its blue seam at once, before another coat is spread over it" {
  set_time_limit(2m)
  tab = open_plate()
  tab.click("Pause")
  for _ in 0..7 { tab.click("Next year") }
  wait(3s)
  expect says(tab, "#year") == "Year 20" and says(tab, "#account").ends_with("171 in 18 coats.")
  expect is_blue_at(tab, 171, 180.0)
}

// As town 21 opens, year 6 is lost from between the coats of years 5 and 7, 25 mm from the brick.
test "a seam can be pointed at and chosen, and is marked while it's being read" {
  set_time_limit(2m)
  tab = open_plate(address: "/?town=21")
  tab.click("Pause")
  (seam, beside_it) = (at_depth(25.0, span: 80.0), at_depth(25.6, span: 80.0))
  expect not is_red_at(tab, beside_it)
  figure_two.point_at(tab, seam)
  expect says(tab, "#coat") == "The coat of year 6"
  expect says(tab, "#measure")
    == "It went on 9 mm thick, and the rains of year 6 took the last of it."
  expect says(tab, "#mason").starts_with("Kola Keïta, aged 27, spread it")
  expect says(tab, "#child").starts_with("Salif Kontao, aged 11, carried the baskets.")

  figure_two.click(tab, seam)
  tab.hover("Go on")
  wait(500ms)
  expect says(tab, "#coat") == "The coat of year 6"
  expect is_red_at(tab, beside_it) and is_blue_at(tab, 25, 80.0)
}

test "one seam stands for many years, and is read by its pin where the coats are too thin" {
  set_time_limit(3m)
  tab = open_plate(address: "/?town=21")
  tab.click("Pause")
  pass_decades(tab, 6)
  tab.click("south wall")
  wait(1s)
  for (depth, year) in [(268.5, 48), (269.5, 65)] {
    figure_two.point_at(tab, at_depth(depth, span: 320.0))
    expect says(tab, "#coat") == "The coat of year {year}"
  }

  pin = Wedge { span: 320.0 }.pin(Seam { depth: 269, first_year: 49, last_year: 64 })
  finger = figure_two.pixel(tab, pin + vec2(-5.0, 1.0))
  tab.finger_down(css("#slice"), finger.x, finger.y)
  tab.finger_up()
  expect says(tab, "#coat") == "The coat of year 49"
  expect says(tab, "#measure")
    == "It went on 12 mm thick, and the rains of year 54 took the last of it."
  expect (says(tab, "#mason b"), says(tab, "#child b")) == ("Almamy Samaké", "Djénéba Touré")
  expect says(tab, "#mason").contains("aged 31") and says(tab, "#child").contains("aged 13")

  var marked = List<Int>()
  for year in 50..=65 {
    tab.click("Newer coat")
    wait(250ms)
    if is_red_at(tab, pin - vec2(4.6, 0.0)) { marked.push(year) }
  }

  expect marked == List.filled_by(15, step => 50 + step)
}

fn speaks_of_seams(tab: BrowserTab) -> Bool {
  caption = says(tab, ".margin figcaption")
  rest = caption.replace("Blue seams mark lost years. Point at their pins.", "")
  expect not rest.contains("seam") and not rest.contains("pin")
  rest != caption
}

test "the caption speaks of seams and pins at the south wall, once it has lost a year" {
  set_time_limit(3m)
  tab = open_plate(address: "/?town=21")
  tab.click("west wall")
  expect account(tab).coats == 12 and not speaks_of_seams(tab)
  tab.click("south wall")
  expect account(tab).coats == 7 and speaks_of_seams(tab)

  tab.click("Look back")
  tab.click("First stop")
  expect not speaks_of_seams(tab)
  slide_to(tab, 1, "before")
  expect not speaks_of_seams(tab)
  slide_to(tab, 1, "after")
  expect account(tab) == Account { spread: 19, taken: 19, left: 0, coats: 0 }
  expect speaks_of_seams(tab)
  slide_to(tab, 2, "before")
  expect speaks_of_seams(tab)
}

test "on any wall and at any stop, the caption speaks of seams just if a year has no coat" {
  set_time_limit(5m)
  var seen = Set<Bool>()
  for town in [7, 21] {
    tab = open_plate(address: "/?town={town}")
    tab.click("Look back")
    for wall in Wall.all {
      tab.click(wall.title)
      for _ in 0..4 {
        year = 1 + Random.below(12)
        slide_to(tab, year, if Random.below(2) == 0 { "before" } else { "after" })
        has_lost_a_year = account(tab).coats != year
        expect speaks_of_seams(tab) == has_lost_a_year
        seen.add(has_lost_a_year)
      }
    }

    tab.close()
  }

  expect seen.size == 2
}
