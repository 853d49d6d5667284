// What should be on a spot, worked out year by year from the masons and the weather alone. It knows
// nothing of ticks, calls or Plaster's methods, and only the claims use it.
import ./place { Place }
import ./plaster { Plaster }
import ./spreading
import ./weather

// The record is right for a spot that has had `years` coats, and `storms` storms since the last.
pub spec fn agrees(plaster: Plaster, seed: Int, place: Place, storms: Int) -> Bool {
  opaque

  year = plaster.years
  plaster.depth() == depth_during(seed, place, year, storms)
    and plaster.total_spread == spread_up_to(seed, place, year)
    and every coat in plaster.coats {
      coat.spread == coat_in(seed, place, coat.year)
        and coat.base == depth_before(seed, place, coat.year)
        and every later in coat.year + 1..=year { coat.top <= depth_before(seed, place, later) }
    }
}

// The account leaves no choice about which coats survive, or how much of each.
pub proof fn only_one_record_agrees(
  one: Plaster,
  other: Plaster,
  seed: Int,
  place: Place,
  storms: Int,
) {
  require agrees(one, seed, place, storms) and agrees(other, seed, place, storms)
  require one.years == other.years
  claim one == other

  inner_coats_match(one, other, seed, place, storms, min(one.coats.size, other.coats.size))
}

proof fn inner_coats_match(
  one: Plaster,
  other: Plaster,
  seed: Int,
  place: Place,
  storms: Int,
  count: Int,
) {
  require agrees(one, seed, place, storms) and agrees(other, seed, place, storms)
  require one.years == other.years and 0 <= count <= min(one.coats.size, other.coats.size)
  claim every i in 0..count { one.coats[i] == other.coats[i] }

  if count > 0 {
    inner_coats_match(one, other, seed, place, storms, count - 1)
    prove one.coats[count - 1].base == other.coats[count - 1].base
    prove one.coats[count - 1].year == other.coats[count - 1].year
    prove one.coats[count - 1].top == other.coats[count - 1].top
  }
}

// A coat survives just as long as the wall has stayed thicker than it was beneath that coat.
pub proof fn a_coat_lasts_until_its_base_is_bared(
  plaster: Plaster,
  seed: Int,
  place: Place,
  storms: Int,
  year: Int,
) {
  require agrees(plaster, seed, place, storms) and 1 <= year <= plaster.years

  spec base = depth_before(seed, place, year)
  spec is_covered = base < plaster.depth()
    and every later in year + 1..=plaster.years { base < depth_before(seed, place, later) }
  claim plaster.coats.any(coat => coat.year == year) == is_covered

  if 0 <= base < plaster.depth() { some_coat_lies_at(plaster, base, plaster.coats.size) }
}

proof fn some_coat_lies_at(plaster: Plaster, depth: Int, count: Int) {
  require 1 <= count <= plaster.coats.size and 0 <= depth < plaster.coats[count - 1].top
  claim any coat in plaster.coats { coat.base <= depth < coat.top }

  if depth < plaster.coats[count - 1].base { some_coat_lies_at(plaster, depth, count - 1) }
}

pub proof fn a_year_adds_and_then_takes(seed: Int, place: Place, year: Size, storms: Int) {
  require year >= 1 and 0 <= storms <= weather.storms_per_year

  spec depth = depth_during(seed, place, year, storms)
  claim depth >= depth_before(seed, place, year + 1)
  claim if storms == weather.storms_per_year { depth == depth_before(seed, place, year + 1) }
  claim if storms == 0 and fits(seed) and fits(depth) { depth > depth_before(seed, place, year) }
}

pub spec fn depth_during(seed: Int, place: Place, year: Int, storms: Int) -> Int {
  if year < 1 { return 0 }
  coated = depth_before(seed, place, year) + coat_in(seed, place, year)
  max(coated - loss_in(seed, place, year) * storms / weather.storms_per_year, 0)
}

pub spec fn depth_before(seed: Int, place: Place, year: Int) -> Int {
  if year <= 1 { return 0 }
  depth = depth_before(seed, place, year - 1)
  max(depth + coat_over(seed, place, year - 1, depth) - loss_in(seed, place, year - 1), 0)
}

pub spec fn spread_up_to(seed: Int, place: Place, year: Int) -> Int {
  if year < 1 {
    0
  } else {
    spread_up_to(seed, place, year - 1) + coat_in(seed, place, year)
  }
}

pub spec fn coat_in(seed: Int, place: Place, year: Int) -> Int {
  coat_over(seed, place, year, depth_before(seed, place, year))
}

// A proof's numbers have no limit, so these two leave out those that no town could hold.
spec fn coat_over(seed: Int, place: Place, year: Int, depth: Int) -> Int {
  opaque

  if not (fits(seed) and 1 <= year <= 1 << 56 and fits(depth)) { return 0 }
  spreading.coat_thickness(seed, year, place, depth)
}

pub spec fn loss_in(seed: Int, place: Place, year: Int) -> Int {
  opaque

  if not (fits(seed) and fits(year)) { return 0 }
  weather.yearly_loss(weather.strength(seed, year), weather.exposure(place.normal))
}

spec fn fits(number: Int) -> Bool { Int.min_value() <= number <= Int.max_value() }
