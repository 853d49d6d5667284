import vectors { vec2 }
import ../mosque/mosque { Mosque }

fn square(left_age: F64, right_age: F64) -> List<(Point, F64)> {
  [
    (vec2(0.0, 0.0), left_age),
    (vec2(8.0, 0.0), right_age),
    (vec2(8.0, 8.0), right_age),
    (vec2(0.0, 8.0), left_age),
  ]
}

test "a coat's edge lies between the spot that it has reached and the one that it hasn't" {
  expect shades_of(square(5.0, -15.0))
    == [(0, [vec2(0.0, 0.0), vec2(2.0, 0.0), vec2(2.0, 8.0), vec2(0.0, 8.0)])]
}

test "nothing is dark before the mason comes, or once it has dried, even if it's half done" {
  expect shades_of(square(-1.0, -20.0)).is_empty()
  expect shades_of(square(500.0, 400.0)).is_empty()
  expect shades_of(square(500.0, -3.0)).is_empty()
}

// The south tower is finished at tick 270, and the east wall at 1020.
test "when the hurrying years are paused, only the walls that were just plastered are dark" {
  var town = Town(7, Mosque().places)
  town.advance(1020)
  dark = town.spots.filter(spot => wetness(spot, town.season) > 0.0).map(spot => spot.place.wall)
  expect Set.of(dark) == Set.of([season.Wall.north_tower, :east])
}
