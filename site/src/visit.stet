// The town that this visitor is watching, and the passing of its time.
import ./crowd { Crowd }
import ./mosque/mosque { Mosque }
import ./rules/season { Wall, ticks_per_second, year_length }
import ./rules/stops { Stop }
import ./rules/town { Keepsake, Town }

// The plate opens with some history, so that there's something in the first slice.
const years_before_arrival = 12
const hurried_years_per_second = 3
pub const town_count = 100_000

// These take about a tenth of a second, and the page can answer only in between.
const years_brought_back_at_once = 12

pub live mosque = Mosque()

// These first values are never seen, since keeping.stet opens a town before anything is drawn.
pub var town = Town(0, [])
pub var crowd = Crowd { villagers: [] }
pub var sliced_spot = 0
pub var is_paused = false

var hurrying_to_year: Int? = none
pub live is_hurrying = @hurrying_to_year is not none
pub live is_still = @is_paused and not @is_hurrying

// A call in a hurried year would be over before it was seen, so it waits for the hurry to end.
var waiting_call: Wall? = none

// While the visitor looks back at a stop, the town is told of neither time nor touches.
pub var stop: Stop? = none
pub live is_looking_back = @stop is not none
pub live latest_stop = stops.latest(@town.season)

// This is the part of a tick that has passed, and that the town hasn't been told of yet.
var spare_time = 0.0

// Leaves the town that was being watched for another, which is bare brick.
pub fn begin_town(seed: Int, sliced_spot: Int? = none, is_paused: Bool = false) {
  @town = Town(seed, @mosque.places)
  @crowd = Crowd(@town.season)
  @sliced_spot = sliced_spot else @mosque.middle_of(:south_tower)
  @is_paused = is_paused
  @stop = none
  @waiting_call = none
  @hurrying_to_year = none
}

pub fn random_seed() -> Int { Random.below(town_count) }

// A number always gives the same people and the same weather.
pub fn arrive_in_town(number: Int) {
  begin_town(number.floor_mod(town_count))
  @town.advance(years_before_arrival * year_length)
  @crowd = Crowd(@town.season)
}

// Takes a town that has just begun some years nearer to a kept one. Returns true once it's there.
pub fn grow_into(kept: Keepsake) -> Bool {
  is_there = @town.grow_into(kept, years_brought_back_at_once)
  if is_there { @crowd = Crowd(@town.season) }
  is_there
}

fn stop_hurrying() {
  @hurrying_to_year = none
  if @waiting_call.take() is some(wall) { @town.call_to(wall) }
  @crowd = Crowd(@town.season)
}

pub fn look_at(stop: Stop) {
  if @is_hurrying { stop_hurrying() }
  @stop = stop
}

pub fn return_to_today() { @stop = none }

pub fn slice_at(spot: Int) { @sliced_spot = spot }

pub fn touch(spot: Int) {
  slice_at(spot)
  if @is_looking_back { return }
  wall = @mosque.places[spot].wall
  if @is_hurrying { @waiting_call = wall } else { @town.call_to(wall) }
}

pub fn toggle_pause() {
  @is_paused = not @is_still
  if @is_hurrying { stop_hurrying() }
}

// Asking again before the years have passed adds to them.
pub fn let_years_pass(years: Int) {
  @hurrying_to_year = (@hurrying_to_year else @town.season.year) + years
}

// Figure 1's frames are the town's only clock. So no time passes while the tab is hidden, or the
// figures are put away.
pub fn pass_time(seconds: F64) {
  if @is_looking_back { return }
  if @hurrying_to_year is some(goal) {
    remaining = (goal - @town.season.year) * year_length - @town.season.tick
    @town.advance(
      (seconds * F64(hurried_years_per_second * year_length)).to_int_clamped(0, remaining)
    )
    if @town.season.year == goal { stop_hurrying() }
  } else if not @is_paused {
    ticks = @spare_time + seconds * F64(ticks_per_second)
    @spare_time = ticks - ticks.floor()
    if ticks < 1.0 { return }
    @town.advance(ticks.floor().to_int_clamped())
    @crowd.pass_time(ticks.floor() / F64(ticks_per_second), @town.season)
  }
}
