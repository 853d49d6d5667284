// Works out what's no longer on the wall. A spot's past follows from its masons and its weather
// alone, so any of it can be gone through again.
import ./history
import ./place { Place }
import ./plaster { Plaster }
import ./spreading
import ./stops { Stop }
import ./weather

// A coat went on `spread` millimeters thick, and the rains of `last_year` took the last of it.
pub data Loss { spread: Int, last_year: Int }

fn loss_in(seed: Int, place: Place, year: Int) -> Int {
  claim result == history.loss_in(seed, place, year)

  weather.yearly_loss(weather.strength(seed, year), weather.exposure(place.normal))
}

// Returns a spot's depth after a year's coat and its rains, given its depth before them.
fn depth_after(seed: Int, place: Place, year: Size, depth: Int) -> Int {
  proved require year >= 1 and depth == history.depth_before(seed, place, year)
  claim result == history.depth_before(seed, place, year + 1)

  max(depth + spreading.coat_thickness(seed, year, place, depth) - loss_in(seed, place, year), 0)
}

pub spec fn storms_at(stop: Stop) -> Int {
  if stop.is_before_rains() { 0 } else { weather.storms_per_year }
}

// Returns a spot's depth at a stop, given the depth that it had once `years` years had ended.
pub fn depth_at(seed: Int, place: Place, stop: Stop, years: Size, known: Int) -> Int {
  proved require years <= stop.years_ended()
  proved require known == history.depth_before(seed, place, years + 1)
  claim result == history.depth_during(seed, place, stop.year(), storms_at(stop))

  var depth = known
  for ended in years..stop.years_ended() { depth = depth_after(seed, place, ended + 1, depth) }
  if stop.is_before_rains() {
    depth += spreading.coat_thickness(seed, stop.year(), place, depth)
  }

  depth
}

pub fn plaster_at(seed: Int, place: Place, stop: Stop) -> Plaster {
  claim result.years == stop.year() and history.agrees(result, seed, place, storms_at(stop))

  var plaster = Plaster()
  for ended in 0..stop.years_ended() {
    // Each year leaves the record as a town's would be at that year's end.
    invariant plaster.years == ended
    invariant history.agrees(plaster, seed, place, weather.storms_per_year)

    spread_next_coat(edit plaster, seed, place)
    wash_for_a_year(edit plaster, seed, place)
  }

  if stop.is_before_rains() { spread_next_coat(edit plaster, seed, place) }
  plaster
}

// The town spreads each of its coats by this too.
pub fn spread_next_coat(edit plaster: Plaster, seed: Int, place: Place) {
  proved require history.agrees(plaster, seed, place, weather.storms_per_year)
  claim plaster.years == old plaster.years + 1 and history.agrees(plaster, seed, place, 0)

  amount = spreading.coat_thickness(seed, plaster.years + 1, place, plaster.depth())
  plaster.spread(amount)
  prove amount == history.coat_in(seed, place, plaster.years)
}

fn wash_for_a_year(edit plaster: Plaster, seed: Int, place: Place) {
  proved require plaster.years >= 1 and history.agrees(plaster, seed, place, 0)
  claim plaster.years == old plaster.years
  claim history.agrees(plaster, seed, place, weather.storms_per_year)

  plaster.wash(loss_in(seed, place, plaster.years))
}

// The rains of `by_year` leave the wall no thicker than it was before `year`'s coat.
spec fn is_washed_back(seed: Int, place: Place, year: Int, by_year: Int) -> Bool {
  history.depth_before(seed, place, by_year + 1) <= history.depth_before(seed, place, year)
}

// Returns how a year's coat was lost, or none if some of it outlasts the rains of `by_year`.
pub fn loss_of(seed: Int, place: Place, year: Size, by_year: Size) -> Loss? {
  require year >= 1
  claim if result is some(loss) {
    loss.spread == history.coat_in(seed, place, year)
      and year <= loss.last_year <= by_year
      and is_washed_back(seed, place, year, loss.last_year)
  }

  claim every earlier in year..(result?.last_year else (by_year + 1)) {
    not is_washed_back(seed, place, year, earlier)
  }

  var base = 0
  for earlier in 1..year { base = depth_after(seed, place, earlier, base) }

  var depth = base
  for last_year in year..=by_year {
    depth = depth_after(seed, place, last_year, depth)
    if depth <= base {
      return Loss { spread: spreading.coat_thickness(seed, year, place, base), last_year }
    }
  }

  none
}

// The loss that's told is the one that any true record shows. The coat is there, as thick as it's
// said to have gone on, until that year's rains begin, and is gone once they're over.
pub proof fn a_loss_is_what_the_record_shows(
  record: Plaster,
  seed: Int,
  place: Place,
  storms: Int,
  year: Size,
  by_year: Size,
) {
  require history.agrees(record, seed, place, storms) and 0 <= storms <= weather.storms_per_year
  require 1 <= year <= record.years
  claim if loss_of(seed, place, year, by_year) returns some(loss) {
    if (record.years, storms) <= (loss.last_year, 0) {
      record.coats.any(coat => coat.year == year and coat.spread == loss.spread)
    } else if (record.years, storms) >= (loss.last_year, weather.storms_per_year) {
      every coat in record.coats { coat.year != year }
    } else {
      true
    }
  }

  history.a_year_adds_and_then_takes(seed, place, record.years, storms)
  history.a_coat_lasts_until_its_base_is_bared(record, seed, place, storms, year)
}

pub proof fn a_missing_coat_has_a_loss(
  record: Plaster,
  seed: Int,
  place: Place,
  storms: Int,
  year: Size,
) {
  require history.agrees(record, seed, place, storms) and 0 <= storms <= weather.storms_per_year
  require 1 <= year <= record.years and every coat in record.coats { coat.year != year }
  claim if loss_of(seed, place, year, record.years) returns found { found is not none }

  history.a_coat_lasts_until_its_base_is_bared(record, seed, place, storms, year)
}
