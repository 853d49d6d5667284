type Pause = Int where 0 <= it <= 400

pub fn run(edit now: Season, ticks: Int) {
  for _ in 0..ticks { now.step() }
}

test "left alone, the town goes round the walls in order and has time to spare" {
  var season = Season(), visited = List<Wall>()
  while season.phase() != :drying {
    if season.working_on() is some(wall) and not visited.has(wall) { visited.push(wall) }
    season.step()
  }

  expect visited == Wall.all
  expect season.tick == 90 + 7 * 180 + 6 * 70
}

test "the town leaves a wall when it's called, and comes back to finish it" {
  var season = Season()
  run(edit season, 90 + 50)
  season.call_to(:south)
  run(edit season, 70 + 2 * 180)
  expect season.is_finished(:south)
  expect season.at == :south_tower and season.work_done(:south_tower) == 50
}

test "calling the town to where it already is doesn't hold up the work" {
  var season = Season()
  run(edit season, 100)
  season.call_to(:south_tower)
  expect season.working_on() == :south_tower
}

test "a finished wall is promised the first coat of the next year, and only of that year" {
  var season = Season()
  run(edit season, rains_start)
  season.call_to(:west)
  run(edit season, year_length - rains_start)
  expect season.year == 2 and season.tick == 0 and season.at == :west
  run(edit season, year_length)
  expect season.at == :south_tower
}

test "a visitor who calls the town elsewhere at every tick can't make it late" {
  var season = Season()
  for tick in 0..plastering_deadline {
    season.call_to(Wall.all[tick % wall_count])
    season.step()
  }

  expect Wall.all.all(wall => season.is_finished(wall))
}

test "no call changes the date" (calls: List<(Wall, Pause)>) {
  var season = Season(), ticks = 0
  for (wall, pause) in calls {
    season.call_to(wall)
    run(edit season, pause)
    ticks += pause
  }

  expect (season.year, season.tick) == (1 + ticks / 2700, ticks % 2700)
}

// Runs until the wall is done, and returns the day on which it was.
fn Season.finish(edit self, wall: Wall) -> Int {
  while not @is_finished(wall) { @step() }
  @tick
}

test "a wall that's called for takes twelve seconds, and the next one six" {
  var season = Season()
  season.call_to(:west)
  run(edit season, 90 + 180)
  expect season.work_done(:west) == 90 and season.is_taking_its_time()
  expect [season.finish(:west), season.finish(:south)] == [450, 700]
}

test "the work slows from where it stands, and no further however often it's called" {
  var season = Season()
  run(edit season, 180)
  while not season.is_finished(:south_tower) {
    season.call_to(:south_tower)
    season.step()
  }

  expect [season.tick, season.finish(:middle_tower)] == [360, 610]
}

test "a wall is still the visitor's when the town comes back, even if it left in mid stroke" {
  var season = Season()
  season.call_to(:west)
  run(edit season, each(269, 270, 271))
  left_at = season.tick
  season.call_to(:north)
  expect [season.finish(:north), season.finish(:west)] == [left_at + 430, 950]
}

test "a promise slows its wall in the next year alone, and one that was replaced slows nothing" {
  var season = Season()
  run(edit season, 540)
  season.call_to(:south_tower)
  season.call_to(:middle_tower)
  expect season.finish(:north_tower) == 770
  run(edit season, year_length - season.tick)
  expect season.finish(:middle_tower) == 450
  expect Wall.all.filter(wall => season.is_visitors[Int(wall)]) == [:middle_tower]
  run(edit season, year_length - season.tick)
  expect [season.finish(:south_tower), season.finish(:middle_tower)] == [270, 520]
}

test "the last wall is slow for the time that can be spared, and then goes at the usual pace" {
  var season = Season()
  run(edit season, 1590)
  season.call_to(:south)
  while season.is_taking_its_time() { season.step() }
  expect (season.tick, season.work_done(:south)) == (1590 + 299, 149)
  expect season.finish(:south) == plastering_deadline
}

test "a walk to the visitor's wall is cut short, so that all of that wall can be slow" {
  var season = Season()
  run(edit season, 1340)
  season.call_to(:south)
  while season.is_walking() { season.step() }
  expect [season.tick, season.finish(:south)] == [1340 + 40, 1340 + 40 + 360]
}

test "the walks round the other walls leave time for the visitor's, when that comes last" {
  var season = Season()
  season.call_to(:west)
  run(edit season, 120)
  season.call_to(:south)
  while season.working_on() != :west { season.step() }
  expect season.work_left.sum() == 165 and season.is_taking_its_time()
  expect season.tick == plastering_deadline - 2 * 165
  expect season.finish(:west) == plastering_deadline
}

test "a visitor who has called for many walls still sees the town walk to the next" {
  var season = Season()
  for wall in Wall.all { season.call_to(wall) }
  run(edit season, 200)
  season.call_to(:east)
  expect season.is_walking() and season.finish(:east) == 200 + 70 + 360
}

test "a visitor who calls for every wall can't make the town late" {
  var season = Season()
  for wall in Wall.all { season.call_to(wall) }
  run(edit season, plastering_deadline)
  expect Wall.all.all(wall => season.is_finished(wall))
}

// Says what the town does next, and leaves out whatever only repeats the thing before.
fn Season.doings_until_done(edit self, wall: Wall) -> List<Str> {
  var doings = List<Str>()
  while not @is_finished(wall) {
    doing = if @is_walking() { "walk" } else if @is_taking_its_time() { "slow" } else { "usual" }
    if @at == wall and doings.last() != doing { doings.push(doing) }
    @step()
  }

  doings
}

test "the town doesn't waver when it comes back late to a stroke that it left half made" {
  var season = Season()
  season.call_to(:west)
  run(edit season, 121)
  season.call_to(:south)
  expect season.doings_until_done(:west) == ["slow", "usual"]
}
