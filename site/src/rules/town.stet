// The whole history: the calendar, and the plaster on every spot of the mosque.
import ./place { Place }
import ./plaster { Plaster }
import ./season { Season, Wall }
import ./spreading
import ./weather { Storm }

pub data Spot {
  place: Place,
  plaster: Plaster = Plaster(),
  coated_at: Int = 0,  // This is the tick at which the latest coat was spread.
}

pub type Town {
  pub readonly seed: Int,
  pub readonly season: Season,
  pub readonly spots: List<Spot>,
}
  // Every spot has had one coat in each past year, and has this year's just if a mason has got
  // to it.
  claim every spot in @spots { spot.plaster.years == coats_due(@season, spot.place) }

fn coats_due(now: Season, place: Place) -> Int {
  if now.work_done(place.wall) >= place.turn { now.year } else { now.year - 1 }
}

pub fn Town.new(seed: Int, places: [Place]) -> Town {
  Town { seed, season: Season(), spots: places.map(place => Spot { place }) }
}

pub fn Town.call_to(edit self, wall: Wall) {
  // No call is dropped: the town goes to the wall now, or promises to begin there next year.
  claim if old @season.is_finished(wall) {
    @season.promised == wall and @season.at == old @season.at
  } else {
    @season.at == wall and @season.promised == old @season.promised
  }

  claim @season.date() == old @season.date() and @season.work_left == old @season.work_left
  claim identical(@spots, old @spots) and @seed == old @seed

  @season.call_to(wall)
}

// The spots are brought up to date only when the weather or the caller needs them to be, so that
// decades can pass quickly.
pub fn Town.advance(edit self, ticks: Int) {
  // The calendar never waits, whatever the state of the work.
  claim @season.date() == old @season.date() + max(ticks, 0)
  claim season.sees_the_wall_through(old @season, @season)
  claim season.keeps_its_promise(old @season, @season)

  for passed in 0..ticks {
    invariant @season.date() == old @season.date() + passed
    invariant season.keeps_its_promise(old @season, @season)
    invariant season.sees_the_wall_through(old @season, @season)
    invariant every spot in @spots {
      @season.year - 1 <= spot.plaster.years <= coats_due(@season, spot.place)
        and (@season.tick < season.plastering_deadline or spot.plaster.years == @season.year)
    }

    @season.step()
    if @season.tick == season.plastering_deadline { spread_due_coats(edit @spots, @season, @seed) }
    if weather.storm_at(@season.tick) is some(storm) { rain(edit @spots, storm, @season, @seed) }
  }

  spread_due_coats(edit @spots, @season, @seed)
}

fn spread_due_coats(edit spots: [Spot], now: Season, seed: Int) {
  claim every i in 0..spots.size {
    before = (old spots)[i]
    spots[i].plaster.years
      == before.plaster.years
        + (if before.plaster.years < coats_due(now, before.place) { 1 } else { 0 })
  }

  claim every i in 0..spots.size { identical(spots[i].place, (old spots)[i].place) }

  for index in 0..spots.size {
    if spots[index].plaster.years >= coats_due(now, spots[index].place) { continue }
    edit spot = spots[index]
    spot.plaster.spread(spreading.coat_thickness(seed, now.year, spot.place, spot.plaster.depth()))
    spot.coated_at = now.tick
  }
}

fn rain(edit spots: [Spot], storm: Storm, now: Season, seed: Int) {
  // No storm ever finds a spot without this year's coat.
  proved require every spot in spots { spot.plaster.years == now.year }
  claim every spot in spots { spot.plaster.years == now.year }

  rains = weather.strength(seed, now.year)
  for edit spot in spots {
    spot.plaster.wash(weather.storm_loss(rains, weather.exposure(spot.place.normal), storm))
  }
}
