// Which coat of the slice the visitor is reading about.
import ./story { Story }
import ./visit

// A choice holds only for the spot where it was made.
data Choice { spot: Int, year: Int }

var kept: Choice? = none
var hovered: Choice? = none

pub live spot = visit.town.spots[visit.sliced_spot]

// The pointer has to cross other coats to reach the text, so a coat that's been clicked comes back
// when it leaves.
live year: Int? = year_of(@hovered) else year_of(@kept) else @first_year

// Heavy rains can leave a young wall with only lost years to read about.
live first_year: Int? =
  if @spot.plaster.years == 0 { none } else { @spot.plaster.coats.first()?.year else 1 }

fn year_of(choice: Choice?) -> Int? {
  if choice?.spot == visit.sliced_spot { choice?.year } else { none }
}

pub live told: Story? = @year.map(
  it => story.tell(it, @spot.plaster, @spot.place, visit.town.seed, visit.town.season.year)
)

pub live helped_coats = visit.town.helped_coats(@spot)
pub live was_helped = @year is some(it) and visit.town.was_helped(@spot.place.wall, it)

pub live older: Int? = if @year is some(it) and it > 1 { it - 1 } else { none }
pub live newer: Int? = if @year is some(it) and it < @spot.plaster.years { it + 1 } else { none }

pub fn hover(chosen: Int?) {
  @hovered = chosen.map(it => Choice { spot: visit.sliced_spot, year: it })
}

pub fn forget() {
  @kept = none
  @hovered = none
}

pub fn keep(chosen: Int?) {
  @kept = Choice { spot: visit.sliced_spot, year: chosen else return }
  @hovered = none
}
