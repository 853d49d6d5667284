// How much mud the rains take.
import vectors { Vec3 }
import ./chance
import ./season { rains_start }

pub const storms_per_year = 4
const ticks_between_storms = 72

pub type Percent = Int where 0 <= it <= 100
pub type Strength = Int where 50 <= it <= 300  // An ordinary year's rains have a strength of 100.
pub type Storm = Int where 1 <= it <= storms_per_year

pub spec fn storms_by(tick: Int) -> Int {
  ((tick - rains_start) / ticks_between_storms).clamp(0, storms_per_year)
}

pub fn storm_at(tick: Int) -> Storm? {
  claim storms_by(tick) == storms_by(tick - 1) + (if result is none { 0 } else { 1 })
  claim if result is some(storm) { storm == storms_by(tick) and tick > rains_start }

  if tick <= rains_start or (tick - rains_start) % ticks_between_storms != 0 { return none }
  Storm.of((tick - rains_start) / ticks_between_storms)
}

// About one year in nine has rains that can strip several coats.
pub fn strength(seed: Int, year: Int) -> Strength {
  (low, high) = if chance.roll(seed, -1, year) < 0.11 { (200.0, 300.0) } else { (50.0, 140.0) }
  chance.between(low, high, seed, -2, year).to_int_clamped(50, 300)
}

pub fn is_heavy(rains: Strength) -> Bool { rains >= 200 }

// The wind is from the south, so a surface that faces south has 100 and one that faces north has 0.
pub fn exposure(normal: Vec3<F64>) -> Percent {
  facing = (1.0 + normal.z) / 2.0
  (100.0 * facing * facing).round().to_int_clamped(0, 100)
}

// Returns the millimeters that a whole year's rains take.
pub fn yearly_loss(rains: Strength, exposed: Percent) -> Int {
  rains * (300 + 5 * exposed) / 10_000
}

pub fn storm_loss(rains: Strength, exposed: Percent, storm: Storm) -> Int {
  whole = yearly_loss(rains, exposed)
  whole * storm / storms_per_year - whole * (storm - 1) / storms_per_year
}

pub proof fn rain_takes_most_from_the_windward_side(rains: Strength, less: Percent, more: Percent) {
  claim yearly_loss(rains, less) >= 1
  claim if less <= more { yearly_loss(rains, less) <= yearly_loss(rains, more) }
  claim yearly_loss(rains, 100) >= 2 * yearly_loss(rains, 0)
}

pub proof fn the_storms_add_up_to_the_year(rains: Strength, exposed: Percent) {
  claim yearly_loss(rains, exposed)
    == storm_loss(rains, exposed, 1)
      + storm_loss(rains, exposed, 2)
      + storm_loss(rains, exposed, 3)
      + storm_loss(rains, exposed, 4)
}
