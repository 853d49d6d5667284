// Every spot has just the coats that its masons have spread, less what the storms have taken.
part of town

fn coats_due(now: Season, place: Place) -> Int {
  if now.work_done(place.wall) >= place.work_needed { now.year } else { now.year - 1 }
}

spec fn is_true_to_history(spot: Spot, now: Season, seed: Int) -> Bool {
  history.agrees(spot.plaster, seed, spot.place, storms_since_coat(spot, now))
}

spec fn storms_since_coat(spot: Spot, now: Season) -> Int {
  if spot.plaster.years == now.year { weather.storms_by(now.tick) } else { weather.storms_per_year }
}

// The spot is up to date, except that until the deadline it may be owed this year's coat.
spec fn can_catch_up(spot: Spot, now: Season, seed: Int) -> Bool {
  is_true_to_history(spot, now, seed)
    and now.year - 1 <= spot.plaster.years <= coats_due(now, spot.place)
    and (now.tick < season.plastering_deadline or spot.plaster.years == now.year)
}

// Does what can't be put off, now that the calendar has moved on by a tick.
fn meet_the_weather(edit spots: [Spot], was: ProofOnly<Season>, now: Season, seed: Int) {
  proved require now.date() == was.date() + 1
  proved require every wall: Wall {
    now.year > was.year or now.work_done(wall) >= was.work_done(wall)
  }

  proved require every spot in spots { can_catch_up(spot, was, seed) }
  claim every spot in spots { can_catch_up(spot, now, seed) }
  claim have_same_places(spots, old spots)

  if now.tick == season.plastering_deadline {
    spread_due_coats(edit spots, now, seed)
  } else if weather.storm_at(now.tick) is some(storm) {
    rain(edit spots, storm, now, seed)
  }
}

fn spread_due_coats(edit spots: [Spot], now: Season, seed: Int) {
  proved require every spot in spots {
    is_true_to_history(spot, now, seed)
      and spot.plaster.years >= now.year - (if now.tick < season.rains_start { 1 } else { 0 })
  }

  claim every spot in spots { is_true_to_history(spot, now, seed) }
  claim every i in 0..spots.size {
    before = (old spots)[i]
    spots[i].plaster.years
      == before.plaster.years
        + (if before.plaster.years < coats_due(now, before.place) { 1 } else { 0 })
  }

  claim every i in 0..spots.size { identical(spots[i].place, (old spots)[i].place) }

  for index in 0..spots.size {
    invariant every i in index..spots.size { identical(spots[i], (old spots)[i]) }

    if spots[index].plaster.years >= coats_due(now, spots[index].place) { continue }
    edit spot = spots[index]
    past.spread_next_coat(edit spot.plaster, seed, spot.place)
  }
}

// However two visitors have called their town, on any one day a spot has the very same coats for
// both, unless this year's has reached it for only one of them. By the rains, it has for both.
pub proof fn helping_never_changes_a_coat(one: Town, other: Town, spot: Int) {
  require are_one_town(one, other) and one.season.date() == other.season.date()
  require 0 <= spot < one.spots.size

  spec place = one.spots[spot].place
  spec are_level = coats_due(one.season, place) == coats_due(other.season, place)
  claim if one.season.phase() == :rains { are_level }
  claim if are_level { one.spots[spot].plaster == other.spots[spot].plaster }

  if are_level {
    history.only_one_record_agrees(
      one.spots[spot].plaster,
      other.spots[spot].plaster,
      one.seed,
      place,
      storms_since_coat(one.spots[spot], one.season),
    )
  }
}
