import ../spreading

test "a spot is coated on the very tick that its mason gets to it" {
  var town = small_town(1)
  town.advance(90 + 39)
  expect town.spots[2].plaster.coats.is_empty()
  expect town.season.time_since(:south_tower, 40) is none
  town.advance(1)
  expect town.spots[2].plaster.coats.size == 1
  expect town.season.time_since(:south_tower, 40) == 0
}

test "on the visitor's wall, a spot gets the same coat, when the slower work gets to it" {
  var called = small_town(1), watched = small_town(1)
  called.call_to(:south_tower)
  called.advance(90 + 79)
  expect called.spots[2].plaster.coats.is_empty()
  called.advance(1)
  watched.advance(90 + 40)
  expect called.spots[2] == watched.spots[2] and called.season.time_since(:south_tower, 40) == 0
}

test "a wall is still under a meter thick after five centuries" {
  var town = small_town(3)
  town.advance(500 * season.year_length)
  expect town.spots.all(spot => 0 < spot.plaster.depth() < 1000)
}

// This model has no ticks, walls or storms. It returns the year of each millimeter of mud.
fn modeled_pile(seed: Int, place: Place, years: Int) -> List<Int> {
  var pile = List<Int>()
  for year in 1..=years {
    pile.grow_by(spreading.coat_thickness(seed, year, place, pile.size), year)
    loss = weather.yearly_loss(weather.strength(seed, year), weather.exposure(place.normal))
    for _ in 0..loss { _ = pile.pop() }
  }

  pile
}

test "wherever the town is called, each year leaves its coat less its rain" (
  seed: u16,
  calls: Calls,
) {
  var town = small_town(seed)
  for (wall, pause) in calls {
    town.call_to(wall)
    town.advance(pause)
  }

  town.advance(season.year_length - town.season.tick)
  for spot in town.spots {
    expect spot.plaster.coats.flat_map(coat => List.filled(coat.left(), coat.year))
      == modeled_pile(seed, spot.place, town.season.year - 1)
  }
}
