// Every spot has just the coats that its masons have spread, less what the storms have taken.
part of town

fn coats_due(now: Season, place: Place) -> Int {
  if now.work_done(place.wall) >= place.turn { now.year } else { now.year - 1 }
}

spec fn is_true_to_history(spot: Spot, now: Season, seed: Int) -> Bool {
  history.agrees(spot.plaster, seed, spot.place, storms_since_coat(spot, now))
}

spec fn storms_since_coat(spot: Spot, now: Season) -> Int {
  if spot.plaster.years == now.year { weather.storms_by(now.tick) } else { weather.storms_per_year }
}

// The spot is up to date, except that until the deadline it may be owed this year's coat.
spec fn can_catch_up(spot: Spot, now: Season, seed: Int) -> Bool {
  is_true_to_history(spot, now, seed)
    and now.year - 1 <= spot.plaster.years <= coats_due(now, spot.place)
    and (now.tick < season.plastering_deadline or spot.plaster.years == now.year)
}

// Does what can't be put off, now that the calendar has moved on by a tick.
fn meet_the_weather(edit spots: [Spot], was: ProofOnly<Season>, now: Season, seed: Int) {
  proved require now.date() == was.date() + 1
  proved require every wall: Wall {
    now.year > was.year or now.work_done(wall) >= was.work_done(wall)
  }

  proved require every spot in spots { can_catch_up(spot, was, seed) }
  claim every spot in spots { can_catch_up(spot, now, seed) }
  claim have_same_places(spots, old spots)

  if now.tick == season.plastering_deadline {
    spread_due_coats(edit spots, now, seed)
  } else if weather.storm_at(now.tick) is some(storm) {
    rain(edit spots, storm, now, seed)
  }
}

fn spread_due_coats(edit spots: [Spot], now: Season, seed: Int) {
  proved require every spot in spots {
    is_true_to_history(spot, now, seed)
      and spot.plaster.years >= now.year - (if now.tick < season.rains_start { 1 } else { 0 })
  }

  claim every spot in spots { is_true_to_history(spot, now, seed) }
  claim every i in 0..spots.size {
    before = (old spots)[i]
    spots[i].plaster.years
      == before.plaster.years
        + (if before.plaster.years < coats_due(now, before.place) { 1 } else { 0 })
  }

  claim every i in 0..spots.size { identical(spots[i].place, (old spots)[i].place) }

  for index in 0..spots.size {
    invariant every i in index..spots.size { identical(spots[i], (old spots)[i]) }

    if spots[index].plaster.years >= coats_due(now, spots[index].place) { continue }
    spots[index].coat(now, seed)
  }
}

fn Spot.coat(edit self, now: Season, seed: Int) {
  proved require @plaster.years == now.year - 1
  proved require history.agrees(@plaster, seed, @place, weather.storms_per_year)
  claim @plaster.years == now.year and identical(@place, old @place)
  claim history.agrees(@plaster, seed, @place, 0)

  amount = spreading.coat_thickness(seed, now.year, @place, @plaster.depth())
  @plaster.spread(amount)
  prove amount == history.coat_in(seed, @place, now.year)
}

pub proof fn helping_never_changes_the_amount_of_mud(helped: Town, watched: Town, spot: Int) {
  require are_one_town(helped, watched) and 0 <= spot < helped.spots.size
  require helped.season.date() == watched.season.date() and helped.season.phase() == :rains

  spec one = helped.spots[spot].plaster
  spec other = watched.spots[spot].plaster
  claim one.total_spread == other.total_spread and one.total_washed == other.total_washed
}
