// The whole history: the calendar, and the plaster on every spot of the mosque. This file has the
// town and the two ways to change it. Each of its parts has one rule's code, claims and proofs.
import json { Json }
import ./history
import ./past
import ./place { Place }
import ./plaster { Coat, Plaster }
import ./season { Season, Wall }
import ./stops { Stop }
import ./weather { Storm }

part town/coats, town/handprints, town/keepsakes, town/rains, town/surveys

pub data Spot { place: Place, plaster: Plaster = Plaster() }

// A spot as it's seen from outside, which shows how deep its plaster is but not its coats.
pub data Patch { place: Place, depth: Int }

pub fn Spot.patch(self) -> Patch { Patch { place: @place, depth: @plaster.depth() } }

pub type Town {
  pub readonly seed: Int,
  pub readonly season: Season,
  pub readonly spots: List<Spot>,
  handprints: Set<(Wall, Int)> = Set(),  // Each is a wall, and the year of a coat that earned one.
  surveys: List<List<Int>>,              // Each has every spot's depth as a decade began.
}
  // Every spot has had one coat in each past year, and has this year's just if a mason has got
  // to it.
  claim every spot in @spots { spot.plaster.years == coats_due(@season, spot.place) }
  // Every spot holds just what its masons have spread, less what the storms so far have taken.
  claim every spot in @spots { is_true_to_history(spot, @season, @seed) }
  claim every handprint in @handprints { 1 <= handprint.1 <= @season.year }
  claim are_true_surveys(@surveys, @spots, @season, @seed)

pub fn Town.new(seed: Int, places: [Place]) -> Town {
  claim result.handprints.is_empty() and result.visitors_walls_match_handprints()
  claim result.seed == seed and result.season == Season() and result.spots.size == places.size
  claim every i in 0..places.size { identical(result.spots[i].place, places[i]) }

  spots = places.map(place => Spot { place })
  Town { seed, season: Season(), spots, surveys: [List.filled(places.size, 0)] }
}

pub fn Town.patches(self) -> List<Patch> { @spots.map(spot => spot.patch()) }

pub fn Town.call_to(edit self, wall: Wall) {
  // No call is dropped: the town goes to the wall now, or promises to begin there next year.
  claim if old @season.is_finished(wall) {
    @season.promised == wall and @season.at == old @season.at
  } else {
    @season.at == wall and @season.promised == old @season.promised
  }

  // Calling the town to where it's already working doesn't hold it up, and slows it only once.
  claim if wall == old @season.at and not old @season.is_finished(wall) {
    season.is_only_slowed(old @season, @season)
      and (not old @season.is_visitors(wall) or identical(@season, old @season))
  }

  claim if old @visitors_walls_match_handprints() { @visitors_walls_match_handprints() }
  claim earns_just_the_called_coat(old self, self, wall)
  claim leaves_past_handprints(old self, self)
  claim @season.date() == old @season.date() and @season.work_left == old @season.work_left
  claim identical(@spots, old @spots) and @seed == old @seed

  @season.call_to(wall)
  @earn_by_call(wall)
}

// The spots are brought up to date only when the weather or the caller needs them to be, so that
// decades can pass quickly.
pub fn Town.advance(edit self, ticks: Int) {
  // The calendar never waits, whatever the state of the work.
  claim @season.date() == old @season.date() + max(ticks, 0)
  claim season.sees_the_wall_through(old @season, @season)
  claim season.keeps_its_promise(old @season, @season)
  claim season.takes_its_time(old @season, @season)
  claim season.remembers_the_visitors_walls(old @season, @season)
  claim season.is_as_usual_if_left_alone(old @season, @season)
  claim if old @visitors_walls_match_handprints() or @season.year > old @season.year {
    @visitors_walls_match_handprints()
  }

  claim earns_just_the_promised_coat(old self, self)
  claim leaves_past_handprints(old self, self)
  claim have_same_places(@spots, old @spots) and @seed == old @seed

  (promised, first_year) = (@season.promised, @season.year)
  for passed in 0..ticks {
    invariant @season.date() == old @season.date() + passed
    invariant season.keeps_its_promise(old @season, @season)
    invariant season.sees_the_wall_through(old @season, @season)
    invariant season.takes_its_time(old @season, @season)
    invariant season.remembers_the_visitors_walls(old @season, @season)
    invariant season.is_as_usual_if_left_alone(old @season, @season)
    invariant @season.year == first_year or @season.promised is none
    invariant have_same_places(@spots, old @spots)
    invariant every spot in @spots { can_catch_up(spot, @season, @seed) }
    invariant are_true_surveys(@surveys, @spots, @season, @seed)

    spec was = @season
    @season.step()
    meet_the_weather(edit @spots, proof_only(was), @season, @seed)
    survey_if_due(edit @surveys, @spots, proof_only(was), @season, @seed)
  }

  spread_due_coats(edit @spots, @season, @seed)
  @earn_by_promise(promised, first_year)
}

spec fn have_same_places(spots: [Spot], others: [Spot]) -> Bool {
  spots.size == others.size
    and every i in 0..spots.size { identical(spots[i].place, others[i].place) }
}

// These may be one town at two times, or the same town for two visitors.
spec fn are_one_town(one: Town, other: Town) -> Bool {
  one.seed == other.seed and have_same_places(one.spots, other.spots)
}
