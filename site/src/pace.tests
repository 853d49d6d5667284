// The town takes its time over the visitor's walls, as the page shows it.
import test_tabs { BrowserTab, css, wait }
import vectors { vec2 }
import ./drawing/rings { Wedge }
import ./helpers {
  Account, account, bar, figure_two, open_plate, pass_decades, reload, says, years_credited,
}
import ./rules/season { Wall }

with test_tabs

// This is how far into the year the calendar's mark is.
fn seconds(tab: BrowserTab) -> F64 {
  style = tab.attribute(css(".today"), "style") else panic("no calendar")
  0.9 * (style.cut(':').1?.cut('%').0.trim().to_float() else panic("no date"))
}

fn wait_until(tab: BrowserTab, second: F64) {
  while seconds(tab) < second - 0.1 { wait(250ms) }
}

// Watches until a wall's bar is full, and returns what the line said meanwhile, without repeats.
fn watch(tab: BrowserTab, wall: Wall, done_at: F64) -> List<Text> {
  var lines = List<Text>()
  while bar(tab, wall) < 1.0 {
    line = says(tab, "#happening")
    if lines.last() != line { lines.push(line) }
    wait(250ms)
  }

  expect seconds(tab).is_near(done_at, 0.35)
  lines
}

fn treads(wall: Str) -> Text {
  "The children tread the mud until it is ready for the {wall}."
}

fn walks(wall: Str) -> Text { "The town takes its baskets to the {wall}." }
fn climbs(wall: Str) -> Text { "The masons climb the {wall} and spread the mud by hand." }

fn lingers(wall: Str) -> Text {
  "The masons take their time over the {wall}, and smooth the mud by hand."
}

test "the town takes twelve seconds over the wall that's pressed, and six over the next" {
  set_time_limit(3m)
  tab = open_plate(address: "/?town=21")
  tab.click("west wall")
  wait_until(tab, 2.7)
  expect says(tab, "#happening") == treads("west wall")
  wait_until(tab, 3.2)
  expect says(tab, "#happening") == lingers("west wall")
  wait_until(tab, 7.5)
  expect account(tab) == Account { spread: 183, taken: 75, left: 108, coats: 12 }
  wait_until(tab, 8.5)
  expect account(tab) == Account { spread: 194, taken: 75, left: 119, coats: 13 }
  wait_until(tab, 9.0)
  expect bar(tab, :west).is_near(0.5, 0.02)
  wedge = Wedge { span: 140.0 }
  expect figure_two.color_at(tab, wedge.point(113.5, 0.0)).r < 130
  expect figure_two.color_at(tab, wedge.point(113.5, -0.19) + vec2(0.0, 3.0)).b > 200
  expect watch(tab, :west, 15.0) == [lingers("west wall")]
  expect watch(tab, :south, 23.3) == [walks("south wall"), climbs("south wall")]
  expect years_credited(tab) == ["The coat of year 13"]
}

test "for someone who touches nothing, the town never takes its time" {
  set_time_limit(5m)
  tab = open_plate(address: "/?town=21")
  expect watch(tab, :south_tower, 9.0) == [treads("south tower"), climbs("south tower")]
  for wall in Wall.all[1..] {
    done_at = [9.0, 17.3, 25.7, 34.0, 42.3, 50.7, 59.0][Int(wall)]
    expect watch(tab, wall, done_at) == [walks(wall.title), climbs(wall.title)]
  }
}

test "a half done wall slows from the call, and no further for more calls" {
  set_time_limit(3m)
  tab = open_plate(address: "/?town=21")
  for second in [6.0, 7.0, 8.0] {
    wait_until(tab, second)
    tab.click("south tower")
    expect says(tab, "#happening") == lingers("south tower")
  }

  expect watch(tab, :south_tower, 12.0) == [lingers("south tower")]
  expect watch(tab, :middle_tower, 20.3) == [walks("middle tower"), climbs("middle tower")]
}

test "the town comes back by itself to a wall that it was called from, and takes its time" {
  set_time_limit(3m)
  tab = open_plate(address: "/?town=21")
  tab.click("west wall")
  wait_until(tab, 9.0)
  tab.click("north wall")
  expect watch(tab, :north, 23.3) == [walks("north wall"), lingers("north wall")]
  expect watch(tab, :west, 31.7) == [walks("west wall"), lingers("west wall")]
}

test "a promised wall is slow in the next year, and in no other" {
  set_time_limit(5m)
  tab = open_plate(address: "/?town=21")
  wait_until(tab, 18.0)
  tab.click("middle tower")
  expect watch(tab, :north_tower, 25.7) == [walks("north tower"), climbs("north tower")]
  tab.click("Next year")
  wait(1s)
  expect says(tab, "#year") == "Year 14"
  expect watch(tab, :middle_tower, 15.0) == [treads("middle tower"), lingers("middle tower")]
  tab.click("Next year")
  wait(1s)
  expect says(tab, "#year") == "Year 15"
  expect watch(tab, :south_tower, 9.0) == [treads("south tower"), climbs("south tower")]
  expect watch(tab, :middle_tower, 17.3) == [walks("middle tower"), climbs("middle tower")]
}

test "a touch while looking back slows nothing, and a slow coat is as thick as any" {
  set_time_limit(5m)
  tab = open_plate(address: "/?town=21")
  tab.click("west wall")
  pass_decades(tab, 1)
  expect account(tab) == Account { spread: 310, taken: 122, left: 188, coats: 21 }

  reload(tab)
  for control in ["Look back", "west wall", "Back to today"] { tab.click(control) }
  expect watch(tab, :south_tower, 9.0) == [treads("south tower"), climbs("south tower")]
  wait_until(tab, 45.0)
  expect watch(tab, :west, 50.7) == [climbs("west wall")]
  pass_decades(tab, 1)
  expect account(tab) == Account { spread: 310, taken: 122, left: 188, coats: 21 }
}

test "the bar of a slow wall moves at every tick" {
  set_time_limit(2m)
  tab = open_plate(address: "/?town=21")
  tab.click("west wall")
  wait_until(tab, 4.0)
  tab.set_frame_rate(50)
  var seen = Set<Text>()
  for _ in 0..25 {
    wait(20ms)
    seen.add(bar(tab, :west).to_fixed(4))
  }

  expect seen.size >= 15
}

test "a kept town comes back taking its time" {
  set_time_limit(3m)
  tab = open_plate(address: "/")
  tab.click("west wall")
  wait_until(tab, 9.0)
  tab.click("Pause")
  reload(tab)
  tab.click("Go on")
  expect bar(tab, :west).is_near(0.5, 0.02)
  expect watch(tab, :west, 15.0) == [lingers("west wall")]
}

test "when every wall is pressed, the line says when the town can no longer take its time" {
  set_time_limit(5m)
  tab = open_plate(address: "/?town=21")
  for wall in Wall.all.reversed() { tab.click(wall.title) }
  wait_until(tab, 30.0)
  expect watch(tab, :north_tower, 40.0) == [lingers("north tower"), climbs("north tower")]
  expect watch(tab, :south, 64.0)
    == ["east wall", "north wall", "west wall", "south wall"].map(climbs)
  expect Wall.all.all(wall => bar(tab, wall) == 1.0)
}
