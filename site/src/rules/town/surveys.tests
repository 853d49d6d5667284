fn ticks_to_next_stop(now: Season) -> Int {
  (if now.tick < season.rains_start { season.rains_start } else { season.year_length }) - now.tick
}

type Day = Int where 0 <= it < season.year_length
type Visits = List<(Wall, Day)> where it.size <= 50

test "every stop shows the coats, depths and handprints that the town had then" (
  seed: u16,
  visits: Visits,
) {
  var town = small_town(seed)
  var seen: List<Town> = [town]
  for (wall, day) in visits {
    town.advance(day % ticks_to_next_stop(town.season))
    town.call_to(wall)
    expect stops.latest(town.season).number == seen.size - 1
    town.advance(ticks_to_next_stop(town.season))
    seen.push(town)
  }

  today = each(town, brought_back(town, 12))
  for number, then in seen {
    stop = Stop { number }
    expect today.patches_at(stop) == then.patches()
    for index, spot in then.spots {
      expect today.spot_at(stop, index) == spot
      expect today.coats_with_handprints(today.spot_at(stop, index))
        == then.coats_with_handprints(spot)
    }
  }
}

test "a year's stops come just as its rains begin, and as it ends" {
  var town = small_town(21)
  var offered = List<Int>()
  for ticks in [0, season.rains_start - 1, 1, season.year_length - season.rains_start - 1, 1] {
    town.advance(ticks)
    offered.push(stops.latest(town.season).number)
  }

  expect offered == [0, 0, 1, 1, 2]
}
