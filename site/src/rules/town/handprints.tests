import vectors { vec3 }

// This model keeps the visitor's own diary, and never looks at the town's promise.
test "handprints are in the surviving coats that were called for or promised, and in no others" (
  seed: u16,
  calls: Calls,
) {
  places =
    Wall.all.map(wall => place.sample(wall: wall, work_needed: 90, normal: vec3(0.0, 0.0, 1.0)))
  var town = Town(seed, places)
  var earned = Set<(Wall, Int)>(), promise_of_year = Map<Int, Wall>()
  for (wall, pause) in calls {
    year = town.season.year
    if town.season.is_finished(wall) {
      promise_of_year[year] = wall
    } else {
      earned.add((wall, year))
    }

    town.call_to(wall)
    town.advance(pause)
  }

  town.advance(3 * season.year_length)
  for year, wall in promise_of_year { earned.add((wall, year + 1)) }
  for spot in town.spots {
    expect town.coats_with_handprints(spot)
      == spot.plaster.coats.filter(coat => earned.has((spot.place.wall, coat.year)))
  }
}
