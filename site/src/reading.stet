// Which coat of the slice the visitor is reading about.
import ./rules/stops { Stop }
import ./shown
import ./story { Story }
import ./visit

// A choice holds only for the spot where it was made.
data Choice { spot: Int, year: Int }

var chosen_today: Choice? = none
var chosen_at_stop: Choice? = none
var hovered: Choice? = none

live chosen = if visit.is_looking_back { @chosen_at_stop } else { @chosen_today }

// The pointer has to cross other coats to reach the text, so a coat that's been clicked comes back
// when it leaves.
live year: Int? = year_of(@hovered) else year_of(@chosen) else @opening_year

// Heavy rains can leave a young wall with only lost years to read about.
live opening_year: Int? = if shown.spot.plaster.years == 0 {
  none
} else {
  visit.stop?.year() else shown.spot.plaster.coats.first()?.year else 1
}

fn year_of(choice: Choice?) -> Int? {
  if choice?.spot == visit.sliced_spot { choice?.year } else { none }
}

pub live told: Story? =
  @year.map(it => story.tell(it, shown.spot.plaster, shown.spot.place, visit.town.seed, shown.year))

pub live coats_with_handprints = visit.town.coats_with_handprints(shown.spot)

pub live has_earned_handprint =
  @year is some(it) and visit.town.has_earned_handprint(shown.spot.place.wall, it)

pub live older: Int? = if @year is some(it) and it > 1 { it - 1 } else { none }

pub live newer: Int? = if @year is some(it) and it < shown.spot.plaster.years {
  it + 1
} else {
  none
}

// This is where the coat that's being read can be seen new, unless it hasn't come or is showing.
pub live stop_when_new: Stop? = if @year.map(stops.before_rains) is some(stop)
    and stop.has_come(visit.town.season)
    and stop != visit.stop {
  stop
} else {
  none
}

pub fn hover(year: Int?) {
  @hovered = year.map(it => Choice { spot: visit.sliced_spot, year: it })
}

pub fn forget() {
  @chosen_today = none
  @hovered = none
}

pub fn choose(year: Int?) {
  choice = Choice { spot: visit.sliced_spot, year: year else return }
  if visit.is_looking_back { @chosen_at_stop = choice } else { @chosen_today = choice }
  @hovered = none
}

// Each stop opens at its own year's coat.
pub fn open_stop(stop: Stop) {
  @chosen_at_stop = none
  @hovered = none
  visit.look_at(stop)
}
