import vectors { vec2 }
import ../mosque/mosque { Mosque }
import ../rules/season { run }
import ../rules/town { Town }

fn square(left: F64, right: F64) -> List<(Point, F64)> {
  [(vec2(0.0, 0.0), left), (vec2(8.0, 0.0), right), (vec2(8.0, 8.0), right), (vec2(0.0, 8.0), left)]
}

// This is a facet of the south tower, whose sides get their coats after so much work.
fn shades_between(left_work: F64, right_work: F64, now: Season) -> List<(Int, Shape)> {
  shades_of(coated_piece(square(left_work, right_work), :south_tower, now))
}

test "a coat's edge lies between the spot that it has reached and the one that it hasn't" {
  var now = Season()
  run(edit now, 90 + 15)
  expect shades_between(10.0, 30.0, now)
    == [(0, [vec2(0.0, 0.0), vec2(2.0, 0.0), vec2(2.0, 8.0), vec2(0.0, 8.0)])]
}

test "nothing is dark before the mason comes, or once it has dried, even if it's half done" {
  var now = Season()
  run(edit now, 90 + 110)
  expect shades_between(111.0, 130.0, now).is_empty()
  now.call_to(:middle_tower)
  run(edit now, 400)
  expect shades_between(10.0, 110.0, now).is_empty()
  expect shades_between(10.0, 113.0, now).is_empty()
}

test "the edge moves evenly at every tick, and half as far from the call on, without a jump" {
  var now = Season(), edges = List<F64>()
  run(edit now, 90 + 10)
  for tick in 0..12 {
    if tick == 4 { now.call_to(:south_tower) }
    edges.push(shades_between(10.0, 18.0, now)[0].1[1].x)
    now.step()
  }

  expect edges == [0.0, 1.0, 2.0, 3.0, 4.0, 4.5, 5.0, 5.5, 6.0, 6.5, 7.0, 7.5]
}

test "the edge stays where it is while the town is called away" {
  var now = Season()
  now.call_to(:south_tower)
  run(edit now, 90 + 29)
  now.call_to(:middle_tower)
  run(edit now, each(0, 200))
  expect shades_between(10.0, 18.0, now).flat_map(piece => piece.1).map(point => point.x).max()
    == 4.5
}

// The south tower is finished at tick 270, and the east wall at 1020.
test "when the hurrying years are paused, only the walls that were just plastered are dark" {
  var town = Town(7, Mosque().places)
  town.advance(1020)
  dark = town.spots.filter(spot => wetness(spot, town.season) > 0.0).map(spot => spot.place.wall)
  expect Set.of(dark) == Set.of([season.Wall.north_tower, :east])
}

fn is_dry_in_both_figures(town: Town) -> Bool {
  town.spots.all(spot => {
    age = F64(coat_age(spot.place, town.season) else return false)
    wetness(spot, town.season) == 0.0 and shades_of(square(age, age)).is_empty()
  })
}

test "in a year that's only watched, every spot is dry as the rains begin" {
  var town = Town(21, Mosque().places)
  town.advance(season.rains_start)
  expect town.season.phase() == :rains and is_dry_in_both_figures(town)
}

test "every spot is dry as the rains begin, even if the work ends as late as it can" {
  var town = Town(21, Mosque().places)
  town.advance(12 * season.year_length)
  while not (town.season.is_finished(:north) and town.season.is_finished(:south)) {
    for wall in [season.Wall.north, :south] {
      town.call_to(wall)
      town.advance(2 * season.ticks_per_second)
    }
  }

  town.advance(season.plastering_deadline - 1 - town.season.tick)
  expect town.season.phase() == :plastering
  town.advance(1)
  expect not is_dry_in_both_figures(town)
  town.advance(season.rains_start - town.season.tick)
  expect town.season.phase() == :rains and is_dry_in_both_figures(town)
}

test "a fresh coat still looks wet in both figures after eight seconds" {
  var town = Town(21, Mosque().places[..1])
  if each(false, true) { town.call_to(town.spots[0].place.wall) }
  while town.spots[0].plaster.years == 0 { town.advance(1) }
  town.advance(8 * season.ticks_per_second)
  age = F64(coat_age(town.spots[0].place, town.season) else panic("it has its coat"))
  expect wetness(town.spots[0], town.season) > 0.35
  expect shades_of(square(age, age)).map(piece => piece.0) == [3]
}
