type Pause = Int where 0 <= it <= 400

fn Season.run(edit self, ticks: Int) {
  for _ in 0..ticks { @step() }
}

test "left alone, the town goes round the walls in order and has time to spare" {
  var season = Season(), visited = List<Wall>()
  while season.phase() != :drying {
    if season.working_on() is some(wall) and not visited.has(wall) { visited.push(wall) }
    season.step()
  }

  expect visited == Wall.all
  expect season.tick == 90 + 7 * 180 + 6 * 70
}

test "the town leaves a wall when it's called, and comes back to finish it" {
  var season = Season()
  season.run(90 + 50)
  season.call_to(:south)
  season.run(70 + 180)
  expect season.is_finished(:south)
  expect season.at == :south_tower and season.work_done(:south_tower) == 50
}

test "calling the town to where it already is doesn't hold up the work" {
  var season = Season()
  season.run(100)
  season.call_to(:south_tower)
  expect season.working_on() == :south_tower
}

test "a finished wall is promised the first coat of the next year, and only of that year" {
  var season = Season()
  season.run(rains_start)
  season.call_to(:west)
  season.run(year_length - rains_start)
  expect season.year == 2 and season.tick == 0 and season.at == :west
  season.run(year_length)
  expect season.at == :south_tower
}

test "a visitor who calls the town elsewhere at every tick can't make it late" {
  var season = Season()
  for tick in 0..plastering_deadline {
    season.call_to(Wall.all[tick % wall_count])
    season.step()
  }

  expect Wall.all.all(wall => season.is_finished(wall))
}

test "no call changes the date" (calls: List<(Wall, Pause)>) {
  var season = Season(), ticks = 0
  for (wall, pause) in calls {
    season.call_to(wall)
    season.run(pause)
    ticks += pause
  }

  expect (season.year, season.tick) == (1 + ticks / 2700, ticks % 2700)
}
