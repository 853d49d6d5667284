// The whole history: the calendar, and the plaster on every spot of the mosque.
import json { Json }
import ./history
import ./past
import ./place { Place }
import ./plaster { Coat, Plaster }
import ./season { Season, Wall }
import ./spreading
import ./stops { Stop }
import ./weather { Storm }

// To draw the mosque at any stop, fewer years than this have to be gone through again.
const years_between_surveys = 10

pub data Spot { place: Place, plaster: Plaster = Plaster() }

// A spot as it's seen from outside, which shows how deep its plaster is but not its coats.
pub data Patch { place: Place, depth: Int }

pub fn Spot.patch(self) -> Patch { Patch { place: @place, depth: @plaster.depth() } }

pub type Town {
  pub readonly seed: Int,
  pub readonly season: Season,
  pub readonly spots: List<Spot>,
  helped: Set<(Wall, Int)> = Set(),  // The visitor had a hand in these walls, in these years.
  surveys: List<List<Int>>,          // Each has every spot's depth as a decade began.
}
  // Every spot has had one coat in each past year, and has this year's just if a mason has got
  // to it.
  claim every spot in @spots { spot.plaster.years == coats_due(@season, spot.place) }
  // Every spot holds just what its masons have spread, less what the storms so far have taken.
  claim every spot in @spots { is_true_to_history(spot, @season, @seed) }
  claim every credit in @helped { 1 <= credit.1 <= @season.year }
  claim are_true_surveys(@surveys, @spots, @season, @seed)

// All that has to be kept of a town. Its plaster follows from this, and is worked out again.
pub type Keepsake { pub readonly seed: Int, pub readonly season: Season, helped: Set<(Wall, Int)> }
  claim every credit in @helped { 1 <= credit.1 <= @season.year }

pub Keepsake is Json

spec fn is_true_to_history(spot: Spot, now: Season, seed: Int) -> Bool {
  history.agrees(spot.plaster, seed, spot.place, storms_since_coat(spot, now))
}

spec fn storms_since_coat(spot: Spot, now: Season) -> Int {
  if spot.plaster.years == now.year { weather.storms_by(now.tick) } else { weather.storms_per_year }
}

spec fn are_true_surveys(surveys: [List<Int>], spots: [Spot], now: Season, seed: Int) -> Bool {
  surveys.size == (now.year - 1) / years_between_surveys + 1 and every i in 0..surveys.size {
    is_true_survey(surveys[i], spots, i * years_between_surveys + 1, seed)
  }
}

spec fn is_true_survey(depths: [Int], spots: [Spot], year: Int, seed: Int) -> Bool {
  depths.size == spots.size and every i in 0..spots.size {
    depths[i] == history.depth_before(seed, spots[i].place, year)
  }
}

spec fn have_same_places(spots: [Spot], others: [Spot]) -> Bool {
  spots.size == others.size
    and every i in 0..spots.size { identical(spots[i].place, others[i].place) }
}

// Once a year has a stop, its credits are settled, so today's will do for any stop.
spec fn keeps_past_credits(was: Town, now: Town) -> Bool {
  every credit: (Wall, Int) {
    credit.1 > stops.latest(was.season).year() or now.helped.has(credit) == was.helped.has(credit)
  }
}

// A town that was kept before walls could be slow may lack this until its year ends.
spec fn Town.slows_just_for_handprints(self) -> Bool {
  every wall: Wall { @season.slows_for(wall) == @helped.has((wall, @season.year)) }
}

fn coats_due(now: Season, place: Place) -> Int {
  if now.work_done(place.wall) >= place.turn { now.year } else { now.year - 1 }
}

pub fn Town.new(seed: Int, places: [Place]) -> Town {
  claim result.helped.is_empty() and result.slows_just_for_handprints()
  claim result.seed == seed and result.season == Season() and result.spots.size == places.size
  claim every i in 0..places.size { identical(result.spots[i].place, places[i]) }

  spots = places.map(place => Spot { place })
  Town { seed, season: Season(), spots, surveys: [List.filled(places.size, 0)] }
}

pub fn Town.patches(self) -> List<Patch> { @spots.map(spot => spot.patch()) }

// Figure 1 needs every spot, and so goes on from the last survey before the stop.
pub fn Town.patches_at(self, stop: Stop) -> List<Patch> {
  require stop.has_come(@season)
  claim result.size == @spots.size
  claim every i in 0..@spots.size {
    place = @spots[i].place
    identical(result[i].place, place)
      and result[i].depth == history.depth_during(@seed, place, stop.year(), past.storms_at(stop))
  }

  survey = stop.years_ended() / years_between_surveys
  List.filled_by(@spots.size, spot => {
    (place, known) = (@spots[spot].place, @surveys[survey][spot])
    Patch { place, depth: past.depth_at(@seed, place, stop, survey * years_between_surveys, known) }
  })
}

// Figure 2 needs just one, which is quick to go through from the brick.
pub fn Town.spot_at(self, stop: Stop, spot: Int) -> Spot {
  place = @spots[spot].place
  Spot { place, plaster: past.plaster_at(@seed, place, stop) }
}

pub fn Town.call_to(edit self, wall: Wall) {
  // No call is dropped: the town goes to the wall now, or promises to begin there next year.
  claim if old @season.is_finished(wall) {
    @season.promised == wall and @season.at == old @season.at
  } else {
    @season.at == wall and @season.promised == old @season.promised
  }

  // Calling the town to where it's already working doesn't hold it up, and slows it only once.
  claim if wall == old @season.at and not old @season.is_finished(wall) {
    season.is_only_slowed(old @season, @season)
      and (not old @season.slows_for(wall) or identical(@season, old @season))
  }

  claim if old @slows_just_for_handprints() { @slows_just_for_handprints() }

  // The visitor is credited with this wall's coat if there's work left on it, and with no other.
  claim every credit: (Wall, Int) {
    is_earned = credit == (wall, @season.year) and not old @season.is_finished(wall)
    @helped.has(credit) == ((old @helped).has(credit) or is_earned)
  }

  claim keeps_past_credits(old self, self)
  claim @season.date() == old @season.date() and @season.work_left == old @season.work_left
  claim identical(@spots, old @spots) and @seed == old @seed

  @season.call_to(wall)
  if not @season.is_finished(wall) { @helped.add((wall, @season.year)) }
}

// This is so whether or not any of that coat survives.
pub fn Town.was_helped(self, wall: Wall, year: Int) -> Bool { @helped.has((wall, year)) }

pub fn Town.helped_coats(self, spot: Spot) -> List<Coat> {
  claim every coat: Coat {
    result.has(coat) == (spot.plaster.coats.has(coat) and @helped.has((spot.place.wall, coat.year)))
  }

  spot.plaster.coats.filter(coat => @was_helped(spot.place.wall, coat.year))
}

// The spots are brought up to date only when the weather or the caller needs them to be, so that
// decades can pass quickly.
pub fn Town.advance(edit self, ticks: Int) {
  // The calendar never waits, whatever the state of the work.
  claim @season.date() == old @season.date() + max(ticks, 0)
  claim season.sees_the_wall_through(old @season, @season)
  claim season.keeps_its_promise(old @season, @season)
  claim season.takes_its_time(old @season, @season)
  claim season.remembers_the_visitors_walls(old @season, @season)
  claim season.is_as_usual_if_left_alone(old @season, @season)
  claim if old @slows_just_for_handprints() or @season.year > old @season.year {
    @slows_just_for_handprints()
  }

  claim keeps_past_credits(old self, self)
  claim have_same_places(@spots, old @spots) and @seed == old @seed

  // The promise that stands when the year ends earns that wall's next coat. Watching earns nothing.
  claim every credit: (Wall, Int) {
    is_earned = old @season.promised == credit.0
      and credit.1 == old @season.year + 1
      and credit.1 <= @season.year
    @helped.has(credit) == ((old @helped).has(credit) or is_earned)
  }

  (promised, first_year) = (@season.promised, @season.year)
  for passed in 0..ticks {
    invariant @season.date() == old @season.date() + passed
    invariant season.keeps_its_promise(old @season, @season)
    invariant season.sees_the_wall_through(old @season, @season)
    invariant season.takes_its_time(old @season, @season)
    invariant season.remembers_the_visitors_walls(old @season, @season)
    invariant season.is_as_usual_if_left_alone(old @season, @season)
    invariant @season.year == first_year or @season.promised is none
    invariant have_same_places(@spots, old @spots)
    invariant every spot in @spots { can_catch_up(spot, @season, @seed) }
    invariant are_true_surveys(@surveys, @spots, @season, @seed)

    spec was = @season
    @season.step()
    meet_the_weather(edit @spots, proof_only(was), @season, @seed)
    survey_if_due(edit @surveys, @spots, proof_only(was), @season, @seed)
  }

  spread_due_coats(edit @spots, @season, @seed)
  if @season.year > first_year and promised is some(wall) { @helped.add((wall, first_year + 1)) }
}

pub fn Town.keepsake(self) -> Keepsake {
  claim result.seed == @seed
  claim identical(result.season, @season) and identical(result.helped, @helped)

  Keepsake { seed: @seed, season: @season, helped: @helped }
}

// Takes a new town up to `years` nearer to the one that was kept, so that the page can answer
// between calls. Returns true once it has become that town.
pub fn Town.grow_into(edit self, kept: Keepsake, years: Int) -> Bool {
  require @seed == kept.seed and @season.year <= kept.season.year and @season.tick == 0
  require years >= 1
  claim result == (kept.season.year <= old @season.year + years)
  claim if result {
    identical(@season, kept.season) and identical(@helped, kept.helped)
  } else {
    @season.year == old @season.year + years and @season.tick == 0
  }

  claim have_same_places(@spots, old @spots) and @seed == old @seed

  @advance(min(years, kept.season.year - @season.year) * season.year_length)
  if @season.year < kept.season.year { return false }

  // Until the deadline, which spots have this year's coat depends on where the town was called.
  if kept.season.tick >= season.plastering_deadline { @advance(kept.season.tick) }

  // So each spot is owed one coat at most.
  prove every spot in @spots {
    0 <= coats_due(kept.season, spot.place) - spot.plaster.years <= 1
  }

  @season = kept.season
  @helped = kept.helped
  spread_due_coats(edit @spots, @season, @seed)
  true
}

// The spot is up to date, except that until the deadline it may be owed this year's coat.
spec fn can_catch_up(spot: Spot, now: Season, seed: Int) -> Bool {
  is_true_to_history(spot, now, seed)
    and now.year - 1 <= spot.plaster.years <= coats_due(now, spot.place)
    and (now.tick < season.plastering_deadline or spot.plaster.years == now.year)
}

// Does what can't be put off, now that the calendar has moved on by a tick.
fn meet_the_weather(edit spots: [Spot], was: ProofOnly<Season>, now: Season, seed: Int) {
  proved require now.date() == was.date() + 1
  proved require every wall: Wall {
    now.year > was.year or now.work_done(wall) >= was.work_done(wall)
  }

  proved require every spot in spots { can_catch_up(spot, was, seed) }
  claim every spot in spots { can_catch_up(spot, now, seed) }
  claim have_same_places(spots, old spots)

  if now.tick == season.plastering_deadline {
    spread_due_coats(edit spots, now, seed)
  } else if weather.storm_at(now.tick) is some(storm) {
    rain(edit spots, storm, now, seed)
  }
}

fn survey_if_due(
  edit surveys: List<List<Int>>,
  spots: [Spot],
  was: ProofOnly<Season>,
  now: Season,
  seed: Int,
) {
  proved require now.date() == was.date() + 1 and are_true_surveys(surveys, spots, was, seed)
  proved require every spot in spots { can_catch_up(spot, now, seed) }
  claim are_true_surveys(surveys, spots, now, seed)

  if now.tick == 0 and (now.year - 1) % years_between_surveys == 0 {
    prove every spot in spots {
      spot.plaster.depth() == history.depth_before(seed, spot.place, now.year)
    } by {
      a_year_begins_with_its_depth(spot, now, seed)
    }

    surveys.push(spots.map(spot => spot.plaster.depth()))
  }
}

proof fn a_year_begins_with_its_depth(spot: Spot, now: Season, seed: Int) {
  require can_catch_up(spot, now, seed) and now.tick == 0
  claim spot.plaster.depth() == history.depth_before(seed, spot.place, now.year)

  prove spot.plaster.years == now.year - 1
}

fn spread_due_coats(edit spots: [Spot], now: Season, seed: Int) {
  proved require every spot in spots {
    is_true_to_history(spot, now, seed)
      and spot.plaster.years >= now.year - (if now.tick < season.rains_start { 1 } else { 0 })
  }

  claim every spot in spots { is_true_to_history(spot, now, seed) }
  claim every i in 0..spots.size {
    before = (old spots)[i]
    spots[i].plaster.years
      == before.plaster.years
        + (if before.plaster.years < coats_due(now, before.place) { 1 } else { 0 })
  }

  claim every i in 0..spots.size { identical(spots[i].place, (old spots)[i].place) }

  for index in 0..spots.size {
    invariant every i in index..spots.size { identical(spots[i], (old spots)[i]) }

    if spots[index].plaster.years >= coats_due(now, spots[index].place) { continue }
    spots[index].coat(now, seed)
  }
}

fn Spot.coat(edit self, now: Season, seed: Int) {
  proved require @plaster.years == now.year - 1
  proved require history.agrees(@plaster, seed, @place, weather.storms_per_year)
  claim @plaster.years == now.year and identical(@place, old @place)
  claim history.agrees(@plaster, seed, @place, 0)

  amount = spreading.coat_thickness(seed, now.year, @place, @plaster.depth())
  @plaster.spread(amount)
  prove amount == history.coat_in(seed, @place, now.year)
}

fn rain(edit spots: [Spot], storm: Storm, now: Season, seed: Int) {
  // No storm ever finds a spot without this year's coat.
  proved require every spot in spots { spot.plaster.years == now.year }
  proved require every spot in spots { history.agrees(spot.plaster, seed, spot.place, storm - 1) }
  claim every spot in spots { spot.plaster.years == now.year }
  claim every spot in spots { history.agrees(spot.plaster, seed, spot.place, storm) }
  claim have_same_places(spots, old spots)

  rains = weather.strength(seed, now.year)
  for edit spot in spots {
    spot.plaster.wash(weather.storm_loss(rains, weather.exposure(spot.place.normal), storm))
  }
}

// These may be one town at two times, or the same town for two visitors.
spec fn are_one_town(one: Town, other: Town) -> Bool {
  one.seed == other.seed and have_same_places(one.spots, other.spots)
}

// grow_into restores the season, so this makes a town that comes back the one that was kept.
pub proof fn the_season_decides_every_coat(kept: Town, back: Town, spot: Int) {
  require are_one_town(kept, back) and identical(kept.season, back.season)
  require 0 <= spot < kept.spots.size
  claim kept.spots[spot].plaster == back.spots[spot].plaster

  spec one = kept.spots[spot]
  history.only_one_record_agrees(
    one.plaster,
    back.spots[spot].plaster,
    kept.seed,
    one.place,
    storms_since_coat(one, kept.season),
  )
}

// `then` is the town on a stop's own day, however it had been called until then.
pub proof fn a_stop_shows_what_the_town_had(then: Town, today: Town, stop: Stop, spot: Int) {
  require are_one_town(then, today) and then.season.date() == stop.date() <= today.season.date()
  require 0 <= spot < then.spots.size

  spec had = then.spots[spot]
  claim if today.spot_at(stop, spot) returns shown { shown.plaster == had.plaster }
  claim if today.patches_at(stop) returns shown { shown[spot].depth == had.plaster.depth() }

  spec storms = past.storms_at(stop)
  prove had.plaster.years == stop.year() and storms_since_coat(had, then.season) == storms
  if today.spot_at(stop, spot) returns shown {
    history.only_one_record_agrees(shown.plaster, had.plaster, then.seed, had.place, storms)
  }
}

pub proof fn helping_never_changes_the_amount_of_mud(helped: Town, watched: Town, spot: Int) {
  require are_one_town(helped, watched) and 0 <= spot < helped.spots.size
  require helped.season.date() == watched.season.date() and helped.season.phase() == :rains

  spec one = helped.spots[spot].plaster
  spec other = watched.spots[spot].plaster
  claim one.total_spread == other.total_spread and one.total_washed == other.total_washed
}

// Compares what two spots' records really lose, from the eve of the rains to any time during them.
pub proof fn the_windward_side_loses_most(dry: Town, wet: Town, lee: Int, windward: Int) {
  require are_one_town(dry, wet) and dry.season.year == wet.season.year
  require dry.season.tick == season.rains_start <= wet.season.tick
  require 0 <= lee < dry.spots.size and 0 <= windward < dry.spots.size

  spec less = weather.exposure(dry.spots[lee].place.normal)
  spec more = weather.exposure(dry.spots[windward].place.normal)
  spec lee_loss = dry.spots[lee].plaster.depth() - wet.spots[lee].plaster.depth()
  spec windward_loss = dry.spots[windward].plaster.depth() - wet.spots[windward].plaster.depth()
  spec is_bare = wet.spots[windward].plaster.depth() == 0
  spec are_over = wet.season.tick == season.year_length - 1
  claim if less <= more { lee_loss <= windward_loss or is_bare }
  claim if are_over and less == 0 and more == 100 { 2 * lee_loss <= windward_loss or is_bare }
  claim if are_over { lee_loss >= 1 }

  a_spot_loses_its_share_of_the_rains(dry, wet, lee)
  a_spot_loses_its_share_of_the_rains(dry, wet, windward)
  weather.rain_takes_most_from_the_windward_side(
    weather.strength(dry.seed, dry.season.year),
    less,
    more,
  )
}

proof fn a_spot_loses_its_share_of_the_rains(dry: Town, wet: Town, spot: Int) {
  require are_one_town(dry, wet) and dry.season.year == wet.season.year
  require dry.season.tick == season.rains_start <= wet.season.tick and 0 <= spot < dry.spots.size

  spec rains = weather.strength(dry.seed, dry.season.year)
  spec whole = weather.yearly_loss(rains, weather.exposure(dry.spots[spot].place.normal))
  spec share = whole * weather.storms_by(wet.season.tick) / weather.storms_per_year
  claim dry.spots[spot].plaster.depth() >= 1
  claim wet.spots[spot].plaster.depth() == max(dry.spots[spot].plaster.depth() - share, 0)
}
