import ./drawing/camera { Camera }
import ./drawing/outline { Picture }
import ./mosque/mosque { Mosque }
import ./rules/town { Town }

fn Turntable.follow_for(edit self, seconds: Int, wall: Wall?) {
  for _ in 0..seconds * 10 { @pass_time(0.1, wall) }
}

test "the figure follows the town by the shorter way round" {
  var table = Turntable()
  table.follow_for(12, :south)
  expect table.bearing.is_near(-0.52, 0.001)
}

test "after a drag, the figure stays put for a while before it follows again" {
  var table = Turntable()
  table.drag(-1.05)
  table.follow_for(14, :north)
  expect table.bearing == 0.0
  table.follow_for(2, :north)
  expect table.bearing > 0.1
}

test "quick nudges add up, and a drag cancels what's left of them" {
  var table = Turntable()
  for _ in 0..8 { table.nudge(0.5) }
  table.follow_for(5, none)
  expect table.bearing.is_near(5.05, 0.002)
  table.nudge(0.5)
  table.drag(-1.0)
  table.follow_for(5, none)
  expect table.bearing.is_near(4.05, 0.002)
}

fn view_after_choosing(wall: Wall) -> Camera {
  var table = Turntable()
  table.show(wall)
  table.follow_for(10, none)
  Camera(table.bearing)
}

test "choosing the east wall doesn't put the mark on the south tower" {
  mosque = Mosque()
  var town = Town(7, mosque.places)
  town.advance(12 * season.year_length)
  picture = Picture(mosque.parts, town.patches(), view_after_choosing(:east))
  marked = picture.spot_at(picture.point_of(mosque.middle_of(:east)))
  expect marked.map(spot => mosque.places[spot].wall) == :east
}

// The walls have all but stopped thickening by then.
type Age = Int where 0 <= it <= 150

test "a wall that's chosen by name is sliced in plain view, in any town and at any age" (
  seed: u16,
  years: Age,
) {
  set_time_limit(3m)
  mosque = Mosque()
  var town = Town(seed, mosque.places)
  town.advance(years * season.year_length)
  hidden = Wall.all.filter(wall => {
    picture = Picture(mosque.parts, town.patches(), view_after_choosing(wall))
    not picture.shows(mosque.middle_of(wall))
  })

  expect hidden == []
}
