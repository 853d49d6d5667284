import test_tabs { BrowserTab, TestColor, css, wait }
import vectors { vec2 }
import ./drawing/flat { Point }
import ./helpers { figure_one, open_plate, pass_decades, says }
import ./mosque/mosque { Mosque }
import ./rules/people
import ./rules/season { Wall }
import ./rules/town { Patch, Town }

with test_tabs

// These are points of the figure as it first stands.
const south_tower_cone = vec2(384.0, 203.0)
const north_tower_cone = vec2(670.0, 159.0)
const north_tower_face = vec2(690.0, 380.0)

const solid_red = TestColor { r: 178, g: 63, b: 40, a: 255 }

test "a coat goes on dark, stays as it is during a pause, and dries pale" {
  set_time_limit(2m)
  tab = open_plate()
  expect figure_one.color_at(tab, south_tower_cone).r > 190
  wait(9s)
  tab.click("Pause")
  wait(14s)
  expect figure_one.color_at(tab, south_tower_cone).r < 130
  tab.click("Go on")
  wait(14s)
  expect figure_one.color_at(tab, south_tower_cone).r > 190
}

test "touching a wall sends the town to work there" {
  set_time_limit(2m)
  tab = open_plate()
  wait(3s)
  figure_one.click(tab, north_tower_face)
  expect says(tab, "#happening") == "The town takes its baskets to the north tower."
  wait(4s)
  expect says(tab, "#happening")
    == "The masons take their time over the north tower, and smooth the mud by hand."
  wait(11s)
  expect figure_one.color_at(tab, north_tower_cone).r < 130
  expect figure_one.color_at(tab, south_tower_cone).r > 190
}

test "a drag turns the figure, and isn't a touch" {
  tab = open_plate()
  expect figure_one.color_at(tab, north_tower_cone).a == 255
  figure_one.point_at(tab, north_tower_cone)
  tab.pointer_down()
  figure_one.point_at(tab, vec2(300.0, 400.0))
  tab.pointer_up()
  wait(500ms)
  expect figure_one.color_at(tab, north_tower_cone).a == 0
  expect says(tab, "[aria-current=true]") == "south tower"
}

test "a touch that the browser cancels does nothing, and the next one works" {
  tab = open_plate()
  finger = figure_one.pixel(tab, north_tower_cone)
  tab.finger_down(css("#mosque"), finger.x, finger.y)
  tab.cancel_touch()
  expect says(tab, "[aria-current=true]") == "south tower"
  tab.finger_down(css("#mosque"), finger.x, finger.y)
  tab.finger_up()
  expect says(tab, "[aria-current=true]") == "north tower"
}

test "for someone who only watches, every wall is done and then the rains come" {
  set_time_limit(5m)
  tab = open_plate()
  cloud = vec2(760.0, 60.0)
  wait(60s)
  expect says(tab, "#happening")
    == "Every wall has its new coat, and the town rests while it dries."
  expect tab.count(css(`progress[value="180"]`)) == 7
  expect figure_one.color_at(tab, cloud).a == 0
  wait(20s)
  expect says(tab, "#happening").starts_with("The rains")
  expect figure_one.color_at(tab, cloud).a == 255
}

test "the red mark and the slice both go to the spot that's touched" {
  tab = open_plate()

  // This is on the north tower's east face, 4.9 m up.
  spot = vec2(700.0, 344.0)
  expect figure_one.color_at(tab, spot).r != 178
  figure_one.click(tab, spot + vec2(3.0, 3.0))
  wait(500ms)
  expect figure_one.color_at(tab, spot) == solid_red
  expect says(tab, "#whereabouts") == "A slice at A, on the north tower, 4.9 m up and facing east."

  figure_one.click(tab, vec2(450.0, 30.0))
  expect says(tab, "#whereabouts") == "A slice at A, on the north tower, 4.9 m up and facing east."
}

test "the red mark goes faint when another tower is turned in front of its spot" {
  tab = open_plate()
  north_towers_south_face = vec2(636.0, 386.0)
  figure_one.click(tab, north_towers_south_face)
  wait(500ms)
  expect figure_one.color_at(tab, north_towers_south_face) == solid_red

  drag_right(tab, 311.0)
  color = figure_one.color_at(tab, vec2(618.0, 340.0))
  expect color != solid_red and color.g < figure_one.color_at(tab, vec2(618.0, 352.0)).g - 15
}

test "the buttons and the arrow keys turn the figure, even during a pause" {
  set_time_limit(2m)
  tab = open_plate()
  tab.click("Pause")
  tab.click("Turn left")
  wait(2s)
  expect figure_one.color_at(tab, south_tower_cone).a == 0
  expect figure_one.color_at(tab, vec2(296.0, 189.0)).a == 255
  tab.press_in(css("#mosque"), "right")
  wait(2s)
  expect figure_one.color_at(tab, south_tower_cone).a == 255
}

// Both cones are in their places, and there's sky where "Turn left" would put the south one.
fn stands_as_it_opened(tab: BrowserTab) -> Bool {
  [south_tower_cone, north_tower_cone, vec2(296.0, 189.0)].map(
    point => figure_one.color_at(tab, point).a
  ) == [255, 255, 0]
}

test "left alone, the figure follows the work, unless reduced motion is asked for" {
  set_time_limit(5m)
  is_reduced = each(false, true)
  tab = open_plate(address: "/?town=21")
  tab.set_reduced_motion(is_reduced)
  expect stands_as_it_opened(tab)
  wait(44500ms)
  expect says(tab, "[aria-current=true]") == "west wall"
  expect stands_as_it_opened(tab) == is_reduced
  if not is_reduced { return }

  tab.click("Turn left")
  wait(2s)
  expect not stands_as_it_opened(tab)
}

test "with Shift, the arrow keys move the slice, and neither turn the figure nor call the town" {
  tab = open_plate()
  tab.press_in(css("#mosque"), "shift+up")
  expect says(tab, "#whereabouts") == "A slice at A, on the south tower, 4.9 m up and facing east."
  for _ in 0..2 { tab.press("shift+down") }
  expect says(tab, "#whereabouts") == "A slice at A, on the south tower, 2.9 m up and facing east."
  for _ in 0..4 { tab.press("shift+left") }
  expect says(tab, "#whereabouts")
    == "A slice at A, on the south tower, 2.9 m up and facing into the wind."
  for _ in 0..12 { tab.press("shift+right") }
  expect says(tab, "#whereabouts").contains("on the east wall")

  wait(1s)
  expect figure_one.color_at(tab, north_tower_cone).a == 255
  expect says(tab, "[aria-current=true]") == "south tower"
}

test "every bay's people can be met with the keyboard alone" {
  set_time_limit(5m)
  tab = open_plate()
  tab.press_in("Pause", "enter")
  var met = Set<Text>()
  for wall in Wall.all {
    for key in ["shift+left", "shift+right"] {
      tab.press_in(wall.title, "enter")
      if key == "shift+left" { wait(2s) }
      tab.focus(css("#mosque"))
      for _ in 0..(if wall == :west { 60 } else { 4 }) {
        tab.press(key)
        if says(tab, "#coat") == "The coat of year 1" { met.add(says(tab, "#mason b")) }
      }
    }
  }

  expect met.size == people.bay_count
}

// Seen from the east, the tip of the middle tower stands against the sky. By the plan and the
// camera, it would be here under this much plaster.
fn tip_under(millimeters: F64) -> Point { vec2(452.0, 116.5 - 0.02325 * millimeters) }

fn turn_to_the_east(tab: BrowserTab) { drag_right(tab, -180.0) }

fn drag_right(tab: BrowserTab, distance: F64) {
  figure_one.point_at(tab, vec2(480.0, 30.0))
  tab.pointer_down()
  figure_one.point_at(tab, vec2(480.0 + distance, 30.0))
  tab.pointer_up()
  wait(500ms)
}

test "after fifty years, the wall is drawn as thick as its slice says" {
  set_time_limit(3m)
  tab = open_plate()
  tab.click("Pause")
  pass_decades(tab, 5)
  turn_to_the_east(tab)
  expect figure_one.color_at(tab, tip_under(369.0 - 200.0)).a == 255
  expect figure_one.color_at(tab, tip_under(369.0)).a > 0
  expect figure_one.color_at(tab, tip_under(369.0 + 60.0)).a == 0

  figure_one.click(tab, tip_under(369.0 - 20.0))
  expect says(tab, "#account")
    == "Of 585 mm spread here, the rains have taken 216, leaving 369 in 60 coats."

  // The red mark is on that surface too. Its radius is as long as 260 mm.
  wait(500ms)
  expect figure_one.color_at(tab, tip_under(369.0 + 200.0)).a > 0
  expect figure_one.color_at(tab, tip_under(369.0 + 320.0)).a == 0
}

test "a touch finds an old wall out to its last coat and no farther, in a window of any width" {
  set_time_limit(3m)
  tab = open_plate()
  tab.resize(each(1280, 390), 900)
  tab.click("Pause")
  pass_decades(tab, 5)
  turn_to_the_east(tab)
  figure_one.click(tab, tip_under(369.0 + 60.0))
  expect tab.count(css(".over-wall")) == 0
  expect says(tab, "[aria-current=true]") == "south tower"

  figure_one.click(tab, tip_under(369.0 - 20.0))
  expect tab.count(css(".over-wall")) == 1
  expect says(tab, "[aria-current=true]") == "middle tower"
  expect says(tab, "#whereabouts")
    == "A slice at A, on the middle tower, 15.6 m up and facing the sky."
}

fn highest_point(patches: [Patch], bearing: F64) -> Point {
  points = patches.map(patch => Camera(bearing).project(mosque.surface(patch)))
  points.min_by(point => point.y) else panic("the mosque has spots")
}

// A hairline may fall on either side of a pixel's edge.
fn is_traced_near(tab: BrowserTab, point: Point) -> Bool {
  [-1.0, 0.0, 1.0].any(down => {
    color = figure_one.color_at(tab, point + vec2(0.0, down))
    color.a > 100 and color.b > color.r + 30
  })
}

test "today's outline is traced round the bare brick as it turns, and only while looking back" {
  set_time_limit(5m)
  var town = Town(21, Mosque().places)
  town.advance(72 * season.year_length)
  tab = open_plate(address: "/?town=21")
  tab.click("Pause")
  pass_decades(tab, 6)
  tip = highest_point(town.patches(), 1.05)
  expect not is_traced_near(tab, tip) and says(tab, "#tracing") == ""
  expect figure_one.color_at(tab, tip + vec2(0.0, 4.0)).a == 255

  tab.click("Look back")
  tab.click("First stop")
  expect says(tab, "#tracing") == "The thin blue line traces the mosque’s outline today."
  for turns in 1..=6 {
    drag_right(tab, 360.0)
    turned_tip = highest_point(town.patches(), 1.05 - F64(turns) * 1.04)
    expect is_traced_near(tab, turned_tip)
    expect figure_one.color_at(tab, turned_tip + vec2(0.0, 3.0)).a == 0
  }
}
