import vectors { vec2 }
import ../mosque/mosque { Mosque }
import ../rules/town { Town }

fn square(left_age: F64, right_age: F64) -> List<(Point, F64)> {
  [
    (vec2(0.0, 0.0), left_age),
    (vec2(8.0, 0.0), right_age),
    (vec2(8.0, 8.0), right_age),
    (vec2(0.0, 8.0), left_age),
  ]
}

test "a coat's edge lies between the spot that it has reached and the one that it hasn't" {
  expect shades_of(square(5.0, -15.0))
    == [(0, [vec2(0.0, 0.0), vec2(2.0, 0.0), vec2(2.0, 8.0), vec2(0.0, 8.0)])]
}

test "nothing is dark before the mason comes, or once it has dried, even if it's half done" {
  expect shades_of(square(-1.0, -20.0)).is_empty()
  expect shades_of(square(500.0, 400.0)).is_empty()
  expect shades_of(square(500.0, -3.0)).is_empty()
}

// The south tower is finished at tick 270, and the east wall at 1020.
test "when the hurrying years are paused, only the walls that were just plastered are dark" {
  var town = Town(7, Mosque().places)
  town.advance(1020)
  dark = town.spots.filter(spot => wetness(spot, town.season) > 0.0).map(spot => spot.place.wall)
  expect Set.of(dark) == Set.of([season.Wall.north_tower, :east])
}

fn is_dry_in_both_figures(town: Town) -> Bool {
  town.spots.all(spot => {
    age = coat_age(spot.place, town.season)
    age >= 0.0 and wetness(spot, town.season) == 0.0 and shades_of(square(age, age)).is_empty()
  })
}

test "in a year that's only watched, every spot is dry as the rains begin" {
  var town = Town(21, Mosque().places)
  town.advance(season.rains_start)
  expect town.season.phase() == :rains and is_dry_in_both_figures(town)
}

test "every spot is dry as the rains begin, even if the work ends as late as it can" {
  var town = Town(21, Mosque().places)
  town.advance(12 * season.year_length)
  while not (town.season.is_finished(:north) and town.season.is_finished(:south)) {
    for wall in [season.Wall.north, :south] {
      town.call_to(wall)
      town.advance(2 * season.ticks_per_second)
    }
  }

  town.advance(season.plastering_deadline - 1 - town.season.tick)
  expect town.season.phase() == :plastering
  town.advance(1)
  expect not is_dry_in_both_figures(town)
  town.advance(season.rains_start - town.season.tick)
  expect town.season.phase() == :rains and is_dry_in_both_figures(town)
}

test "a fresh coat still looks wet in both figures after eight seconds" {
  var town = Town(21, Mosque().places[..1])
  while town.spots[0].plaster.years == 0 { town.advance(1) }
  town.advance(8 * season.ticks_per_second)
  age = coat_age(town.spots[0].place, town.season)
  expect wetness(town.spots[0], town.season) > 0.35
  expect shades_of(square(age, age)).map(piece => piece.0) == [3]
}
