import test_tabs { BrowserTab, TestColor, becomes_true, css, open_blank_tab, wait }
import vectors { vec2 }
import ./drawing/flat { Point }
import ./rules/season { Wall }

pub data Figure { selector: Text, width: F64 }

pub const figure_one = Figure { selector: "#mosque", width: 900.0 }
pub const figure_two = Figure { selector: "#slice", width: 320.0 }

// This is for a test that has to set something up before the page loads, or act as soon as it has.
pub fn blank_tab() -> BrowserTab {
  tab = open_blank_tab()
  tab.resize(1280, 900)
  tab.set_frame_rate(4)
  tab
}

// `kept` is a text to put in the browser's storage first.
pub fn open_plate(address: Str = "/?town=7", kept: Text? = none) -> BrowserTab {
  tab = blank_tab()
  if kept is not none { tab.store(:local, "town", kept) }
  tab.visit(address)
  wait(500ms)
  tab
}

pub fn begin_again(tab: BrowserTab) {
  tab.click("Begin again from bare brick")
  tab.click("Begin")
}

pub fn pass_decades(tab: BrowserTab, count: Int) {
  for _ in 0..count { tab.click("Let ten years pass") }
  wait(3500ms * count + 500ms)
}

// Turns a point in a figure's own units into pixels of its canvas.
pub fn Figure.pixel(self, tab: BrowserTab, point: Point) -> Point {
  point * (tab.bounding_box(css(@selector)).width / @width)
}

pub fn Figure.color_at(self, tab: BrowserTab, point: Point) -> TestColor {
  pixel = @pixel(tab, point)
  tab.color_at(css(@selector), pixel.x, pixel.y)
}

pub fn Figure.point_at(self, tab: BrowserTab, point: Point) {
  pixel = @pixel(tab, point)
  tab.point_at(css(@selector), pixel.x, pixel.y)
}

pub fn Figure.click(self, tab: BrowserTab, point: Point) {
  @point_at(tab, point)
  tab.pointer_down()
  tab.pointer_up()
}

// Returns the point of Figure 2 that's so far from the brick, down the middle of the wedge.
pub fn at_depth(millimeters: F64, span: F64 = 140.0) -> Point {
  vec2(134.0, 293.0 - 280.0 * millimeters / span)
}

pub fn says(tab: BrowserTab, selector: Str) -> Text { tab.texts(css(selector)).join(" | ") }

// Steps to a year's note, and returns what it says of that coat's thickness.
pub fn measure_of(tab: BrowserTab, year: Int) -> Text {
  loop {
    showing = says(tab, "#coat").strip_prefix("The coat of year ")?.to_int() else panic("no note")
    if showing == year { return says(tab, "#measure") }
    tab.click(if showing > year { "Older coat" } else { "Newer coat" })
  }
}

pub fn reload(tab: BrowserTab) {
  tab.reload()
  expect becomes_true(1s, () => says(tab, "#year") != "")
}

// Steps through the slice from its first year, and returns the years whose note names the visitor.
pub fn years_credited(tab: BrowserTab) -> List<Text> {
  var years = List<Text>()
  while not tab.is_disabled("Older coat") { tab.press_in(css("#slice"), "down") }
  loop {
    if says(tab, "#visitor") != "" { years.push(says(tab, "#coat")) }
    if tab.is_disabled("Newer coat") { return years }
    tab.press_in(css("#slice"), "up")
  }
}

pub fn slide_to(tab: BrowserTab, year: Int, side: Str) {
  tab.type(css("#stops"), "{2 * year - (if side == "before" { 1 } else { 0 })}")
  expect says(tab, "#year") == "Year {year}, {side} the rains"
}

// The numbers in the slice's caption, of which the first three are millimeters.
pub data Account { spread: Int, taken: Int, left: Int, coats: Int }

pub fn account(tab: BrowserTab) -> Account {
  numbers = says(tab, "#account").replace(",", "").words().list().filter_map(word => word.to_int())
  [spread, taken, left, coats] = numbers else panic("the caption has no account")
  Account { spread, taken, left, coats }
}

// Returns how full a wall's bar is, from 0 to 1.
pub fn bar(tab: BrowserTab, wall: Wall) -> F64 {
  value = tab.attribute(css(".walls > :nth-child({Int(wall) + 1}) progress"), "value")
  (value?.to_float() else panic("no bar")) / 180.0
}
