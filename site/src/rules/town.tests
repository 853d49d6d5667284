import vectors { vec3 }

type Pause = Int where 0 <= it <= 1500
type Calls = List<(Wall, Pause)> where it.size <= 20

const windward = 0
const leeward = 1

fn small_town(seed: Int) -> Town {
  Town(seed, [
    place.sample(wall: :south, turn: 180, normal: vec3(0.0, 0.0, 1.0)),
    place.sample(wall: :north, turn: 1, normal: vec3(0.0, 0.0, -1.0)),
    place.sample(wall: :south_tower, turn: 40, normal: vec3(1.0, 0.0, 0.0)),
  ])
}

test "a spot is coated on the very tick that its mason gets to it" {
  var town = small_town(1)
  town.advance(90 + 39)
  expect town.spots[2].plaster.coats.is_empty()
  expect town.season.time_since(:south_tower, 40) is none
  town.advance(1)
  expect town.spots[2].plaster.coats.size == 1
  expect town.season.time_since(:south_tower, 40) == 0
}

test "on the visitor's wall, a spot gets the same coat, when the slower work gets to it" {
  var called = small_town(1), watched = small_town(1)
  called.call_to(:south_tower)
  called.advance(90 + 79)
  expect called.spots[2].plaster.coats.is_empty()
  called.advance(1)
  watched.advance(90 + 40)
  expect called.spots[2] == watched.spots[2] and called.season.time_since(:south_tower, 40) == 0
}

test "the windward side loses more, and ends up thinner" (seed: u16) {
  var town = small_town(seed)
  town.advance(10 * season.year_length)
  (south, north) = (town.spots[windward].plaster, town.spots[leeward].plaster)
  expect south.total_washed > north.total_washed and south.depth() < north.depth()
}

test "a wall is still under a meter thick after five centuries" {
  var town = small_town(3)
  town.advance(500 * season.year_length)
  expect town.spots.all(spot => 0 < spot.plaster.depth() < 1000)
}

// This model has no ticks, walls or storms. It returns the year of each millimeter of mud.
fn modeled_pile(seed: Int, place: Place, years: Int) -> List<Int> {
  var pile = List<Int>()
  for year in 1..=years {
    pile.grow_by(spreading.coat_thickness(seed, year, place, pile.size), year)
    loss = weather.yearly_loss(weather.strength(seed, year), weather.exposure(place.normal))
    for _ in 0..loss { _ = pile.pop() }
  }

  pile
}

test "wherever the town is called, each year leaves its coat less its rain" (
  seed: u16,
  calls: Calls,
) {
  var town = small_town(seed)
  for (wall, pause) in calls {
    town.call_to(wall)
    town.advance(pause)
  }

  town.advance(season.year_length - town.season.tick)
  for spot in town.spots {
    expect spot.plaster.coats.flat_map(coat => List.filled(coat.left(), coat.year))
      == modeled_pile(seed, spot.place, town.season.year - 1)
  }
}

test "a town is the same in every way, whether its time passes in leaps or tick by tick" (
  seed: u16,
  calls: Calls,
) {
  var hurried = small_town(seed), watched = small_town(seed)
  for (wall, pause) in calls {
    hurried.call_to(wall)
    hurried.advance(pause)
    watched.call_to(wall)
    for _ in 0..pause { watched.advance(1) }
    expect hurried == watched
  }
}

// This model keeps the visitor's own diary, and never looks at the town's promise.
test "handprints are in the surviving coats that were called for or promised, and in no others" (
  seed: u16,
  calls: Calls,
) {
  places = Wall.all.map(wall => place.sample(wall: wall, turn: 90, normal: vec3(0.0, 0.0, 1.0)))
  var town = Town(seed, places)
  var earned = Set<(Wall, Int)>(), promise_of_year = Map<Int, Wall>()
  for (wall, pause) in calls {
    year = town.season.year
    if town.season.is_finished(wall) {
      promise_of_year[year] = wall
    } else {
      earned.add((wall, year))
    }

    town.call_to(wall)
    town.advance(pause)
  }

  town.advance(3 * season.year_length)
  for year, wall in promise_of_year { earned.add((wall, year + 1)) }
  for spot in town.spots {
    expect town.helped_coats(spot)
      == spot.plaster.coats.filter(coat => earned.has((spot.place.wall, coat.year)))
  }
}

fn ticks_to_next_stop(now: Season) -> Int {
  (if now.tick < season.rains_start { season.rains_start } else { season.year_length }) - now.tick
}

type Day = Int where 0 <= it < season.year_length
type Visits = List<(Wall, Day)> where it.size <= 50

test "every stop shows the coats, depths and handprints that the town had then" (
  seed: u16,
  visits: Visits,
) {
  var town = small_town(seed)
  var seen: List<Town> = [town]
  for (wall, day) in visits {
    town.advance(day % ticks_to_next_stop(town.season))
    town.call_to(wall)
    expect stops.latest(town.season).number == seen.size - 1
    town.advance(ticks_to_next_stop(town.season))
    seen.push(town)
  }

  today = each(town, brought_back(town, 12))
  for number, then in seen {
    stop = Stop { number }
    expect today.patches_at(stop) == then.patches()
    for index, spot in then.spots {
      expect today.spot_at(stop, index) == spot
      expect today.helped_coats(today.spot_at(stop, index)) == then.helped_coats(spot)
    }
  }
}

test "a year's stops come just as its rains begin, and as it ends" {
  var town = small_town(21)
  var offered = List<Int>()
  for ticks in [0, season.rains_start - 1, 1, season.year_length - season.rains_start - 1, 1] {
    town.advance(ticks)
    offered.push(stops.latest(town.season).number)
  }

  expect offered == [0, 0, 1, 1, 2]
}

// A town goes on from another if it has the same people, a date that's no earlier, and every one of
// its handprints. The page's tests use this, since they can't see a keepsake's handprints.
pub fn goes_on_from(was: Keepsake, now: Keepsake) -> Bool {
  now.seed == was.seed
    and (now.season.year, now.season.tick) >= (was.season.year, was.season.tick)
    and was.helped.all(handprint => now.helped.has(handprint))
}

fn brought_back(town: Town, years_at_a_time: Int) -> Town {
  kept = json.decode<Keepsake>(json.encode(town.keepsake()))
  var back = Town(kept.seed, town.spots.map(spot => spot.place))
  while not back.grow_into(kept, years_at_a_time) {}
  back
}

test "a town that's kept and brought back after every step is the same as one that never left" (
  seed: u16,
  calls: Calls,
) {
  var stayed = small_town(seed), left = small_town(seed)
  for (wall, pause) in calls {
    stayed.call_to(wall)
    left.call_to(wall)
    left = brought_back(left, 1)
    expect left == stayed
    stayed.advance(pause)
    left.advance(pause)
    left = brought_back(left, 3)
    expect left == stayed
  }
}

test "a town comes back as it was on every day of the year" {
  var town = small_town(21)
  town.advance(season.year_length - 1)
  for day in 0..=season.year_length {
    if day % 100 == 0 { town.call_to(Wall.all[day / 100 * 3 % 7]) }
    expect brought_back(town, 1) == town
    town.advance(1)
  }
}

// This is what the page stored before walls could be slow, three ticks into a call to the west
// wall.
fn older_keepsake() -> Keepsake {
  (bare, begun) = ("[0{",0".repeat(179)}]", "[91,92,93{",0".repeat(177)}]")
  json.decode<Keepsake>(
    `{"seed":21,"season":{"year":13,"tick":93,"at":"west","work_left":[180,180,180,180,180,177,180],`
      + `"walk_left":0,"worked_at":[`
      + [bare, bare, bare, bare, bare, begun, bare].join(",")
      + `]},"helped":[["west",13]]}`
  )
}

test "a town that was kept before walls could be slow comes back at its pace, until it's called" {
  var town = small_town(21)
  expect town.grow_into(older_keepsake(), 12) and town.was_helped(:west, 13)
  town.advance(10)
  expect town.season.work_done(:west) == 13
  town.call_to(:west)
  town.advance(10)
  expect town.season.work_done(:west) == 18
}

test "a keepsake that makes no sense can't be read" {
  var town = small_town(21)
  town.advance(season.year_length)
  town.call_to(:south_tower)
  town.advance(110)
  text = json.encode(town.keepsake())
  expect json.try_decode<Keepsake>(text) == town.keepsake()

  (sound, damaged) = each(
    (`"year":2`, `"year":-5`),
    (`"year":2,`, ""),
    (`"tick":110`, `"tick":2700`),
    (`"tick":110`, `"tick":2400`),  // The rains would find bare walls.
    (`"at":"south_tower"`, `"at":"roof"`),
    (`"at":"south_tower"`, `"at":"south_tower","promised":"west"`),
    ("[170,180,", "[170,0,"),
    ("[170,180,", "[170,181,"),
    ("[[92,", "[[111,"),
    (`"is_mid_stroke":[false,false,`, `"is_mid_stroke":[false,true,`),
    (`"south_tower",2]`, `"south_tower",3]`),
    (`"south_tower",2]`, `"south_tower",0]`),
  )
  expect json.try_decode<Keepsake>(text.replace(sound, damaged)) is none
}
