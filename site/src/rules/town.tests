import vectors { vec3 }

type Pause = Int where 0 <= it <= 1500
type Calls = List<(Wall, Pause)> where it.size <= 20

fn small_town(seed: Int) -> Town {
  Town(seed, [
    place.sample(wall: :south, work_needed: 180, normal: vec3(0.0, 0.0, 1.0)),
    place.sample(wall: :north, work_needed: 1, normal: vec3(0.0, 0.0, -1.0)),
    place.sample(wall: :south_tower, work_needed: 40, normal: vec3(1.0, 0.0, 0.0)),
  ])
}

// A town goes on from another if it has the same people, a date that's no earlier, and every one of
// its handprints. The page's tests use this, since they can't see a keepsake's handprints.
pub fn goes_on_from(was: Keepsake, now: Keepsake) -> Bool {
  now.seed == was.seed
    and (now.season.year, now.season.tick) >= (was.season.year, was.season.tick)
    and was.handprints.all(handprint => now.handprints.has(handprint))
}

fn brought_back(town: Town, years_at_a_time: Int) -> Town {
  kept = json.decode<Keepsake>(json.encode(town.keepsake()))
  var back = Town(kept.seed, town.spots.map(spot => spot.place))
  while not back.grow_into(kept, years_at_a_time) {}
  back
}

test "a town is the same in every way, whether its time passes in leaps or tick by tick" (
  seed: u16,
  calls: Calls,
) {
  var hurried = small_town(seed), watched = small_town(seed)
  for (wall, pause) in calls {
    hurried.call_to(wall)
    hurried.advance(pause)
    watched.call_to(wall)
    for _ in 0..pause { watched.advance(1) }
    expect hurried == watched
  }
}
