// What the figures show: the town today, or as it was at the stop that's being looked back at.
import ./crowd { Crowd }
import ./rules/season { Season, Wall }
import ./visit

// Every stop is drawn on a day like this, when the last wall has dried and no cloud has come yet.
const day_of_rest = season_on(2200)

fn season_on(tick: Int) -> Season {
  var now = Season()
  for _ in 0..tick { now.step() }
  now
}

pub live day = if visit.is_looking_back { day_of_rest } else { visit.town.season }
pub live people = if visit.is_looking_back { Crowd(day_of_rest) } else { visit.crowd }
pub live year = visit.stop?.year() else visit.town.season.year

pub live busy_wall: Wall? = if visit.is_hurrying or @day.is_finished(@day.at) {
  none
} else {
  @day.at
}

pub live patches = if visit.stop is some(stop) {
  visit.town.patches_at(stop)
} else {
  visit.town.patches()
}

pub live spot = if visit.stop is some(stop) {
  visit.town.spot_at(stop, visit.sliced_spot)
} else {
  visit.town.spots[visit.sliced_spot]
}
