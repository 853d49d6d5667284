// Every stop shows what the town had then. So that it's quick to show, the town surveys its walls
// every decade.
part of town

// To draw the mosque at any stop, fewer years than this have to be gone through again.
const years_between_surveys = 10

// Figure 1 needs every spot, and so goes on from the last survey before the stop.
pub fn Town.patches_at(self, stop: Stop) -> List<Patch> {
  require stop.has_come(@season)
  claim result.size == @spots.size
  claim every i in 0..@spots.size {
    place = @spots[i].place
    identical(result[i].place, place)
      and result[i].depth == history.depth_during(@seed, place, stop.year(), past.storms_at(stop))
  }

  survey = stop.years_ended() / years_between_surveys
  List.filled_by(@spots.size, spot => {
    (place, known) = (@spots[spot].place, @surveys[survey][spot])
    Patch { place, depth: past.depth_at(@seed, place, stop, survey * years_between_surveys, known) }
  })
}

// Figure 2 needs just one, which is quick to go through from the brick.
pub fn Town.spot_at(self, stop: Stop, spot: Int) -> Spot {
  place = @spots[spot].place
  Spot { place, plaster: past.plaster_at(@seed, place, stop) }
}

fn survey_if_due(
  edit surveys: List<List<Int>>,
  spots: [Spot],
  was: ProofOnly<Season>,
  now: Season,
  seed: Int,
) {
  proved require now.date() == was.date() + 1 and are_true_surveys(surveys, spots, was, seed)
  proved require every spot in spots { can_catch_up(spot, now, seed) }
  claim are_true_surveys(surveys, spots, now, seed)

  if now.tick == 0 and (now.year - 1) % years_between_surveys == 0 {
    prove every spot in spots {
      spot.plaster.depth() == history.depth_before(seed, spot.place, now.year)
    } by {
      a_year_begins_with_its_depth(spot, now, seed)
    }

    surveys.push(spots.map(spot => spot.plaster.depth()))
  }
}

spec fn are_true_surveys(surveys: [List<Int>], spots: [Spot], now: Season, seed: Int) -> Bool {
  surveys.size == (now.year - 1) / years_between_surveys + 1 and every i in 0..surveys.size {
    is_true_survey(surveys[i], spots, i * years_between_surveys + 1, seed)
  }
}

spec fn is_true_survey(depths: [Int], spots: [Spot], year: Int, seed: Int) -> Bool {
  depths.size == spots.size and every i in 0..spots.size {
    depths[i] == history.depth_before(seed, spots[i].place, year)
  }
}

proof fn a_year_begins_with_its_depth(spot: Spot, now: Season, seed: Int) {
  require can_catch_up(spot, now, seed) and now.tick == 0
  claim spot.plaster.depth() == history.depth_before(seed, spot.place, now.year)

  prove spot.plaster.years == now.year - 1
}

// `then` is the town on a stop's own day, however it had been called until then.
pub proof fn a_stop_shows_what_the_town_had(then: Town, today: Town, stop: Stop, spot: Int) {
  require are_one_town(then, today) and then.season.date() == stop.date() <= today.season.date()
  require 0 <= spot < then.spots.size

  spec had = then.spots[spot]
  claim if today.spot_at(stop, spot) returns shown { shown.plaster == had.plaster }
  claim if today.patches_at(stop) returns shown { shown[spot].depth == had.plaster.depth() }

  spec storms = past.storms_at(stop)
  prove had.plaster.years == stop.year() and storms_since_coat(had, then.season) == storms
  if today.spot_at(stop, spot) returns shown {
    history.only_one_record_agrees(shown.plaster, had.plaster, then.seed, had.place, storms)
  }
}
