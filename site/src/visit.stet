// The town that this visitor is watching, and the passing of its time.
import browser
import router
import ./crowd { Crowd }
import ./keeping { Bookmark, Bounds, Keeper }
import ./mosque/mosque { Mosque }
import ./rules/season { Wall, ticks_per_second, year_length }
import ./rules/stops { Stop }
import ./rules/town { Town }

// The plate opens with some history, so that there's something in the first slice.
const years_before_arrival = 12
const hurried_years_per_second = 3
const town_count = 100_000
const time_between_saves = 1s

// These take about a tenth of a second, and the page can answer only in between.
const years_brought_back_at_once = 12

pub live building = Mosque()

var keeper =
  Keeper(Bounds { town_count, spot_count: @building.places.size }, router.query("town") is not none)

pub live standing = @keeper.standing
var timer_ran_at = Clock.monotonic()

// This is what the browser had kept, until that has come back or been given up.
var found = @keeper.found
pub live was_town_lost = @found == :unreadable
pub live returning: Bookmark? = if @found is :bookmark(kept) { kept } else { none }

pub var town = town_on_arrival()
pub var crowd = Crowd(@town.season)
pub var sliced_spot = @returning?.sliced_spot else @building.middle_of(:south_tower)
pub var is_paused = @returning?.is_paused else false

var hurrying_to_year: Int? = none
pub live is_hurrying = @hurrying_to_year is not none
pub live is_still = @is_paused and not @is_hurrying

// A call in a hurried year would be over before it was seen, so it waits for the hurry to end.
var waiting_call: Wall? = none

// While the visitor looks back at a stop, the town is told of neither time nor touches.
pub var stop: Stop? = none
pub live is_looking_back = @stop is not none
pub live latest_stop = stops.latest(@town.season)

// This is the part of a tick that has passed, and that the town hasn't been told of yet.
var spare_time = 0.0

// An address such as /?town=7 always gives the same people and the same weather.
fn town_on_arrival() -> Town {
  if @returning is some(kept) { return Town(kept.town.seed, @building.places) }

  asked = router.query("town")?.to_int()
  var arrived = Town((asked else Random.below(town_count)).floor_mod(town_count), @building.places)
  arrived.advance(years_before_arrival * year_length)
  arrived
}

task bring_town_back {
  while @returning is some(kept) {
    if @town.grow_into(kept.town, years_brought_back_at_once) {
      @found = :nothing
      @crowd = Crowd(@town.season)
    } else {
      await sleep(1ms)
    }
  }
}

fn bookmark() -> Bookmark {
  @returning
    else Bookmark { town: @town.keepsake(), sliced_spot: @sliced_spot, is_paused: @is_paused }
}

// A tab that has hung gets its waiting clicks before it hears what the other tabs have stored. So
// it keeps nothing until its timer has run, which is overdue by then.
pub fn keep_town(is_use: Bool = false) {
  has_hung = Clock.monotonic() - @timer_ran_at > 2 * time_between_saves
  if not has_hung { @keeper.update(bookmark(), is_use: is_use) }
}

task keep_up {
  loop {
    @timer_ran_at = Clock.monotonic()
    keep_town()
    await sleep(time_between_saves)
  }
}

// A hidden tab's timers may be a minute apart, so it listens for the other tabs too.
task heed_other_tabs {
  loop {
    await Window.wait_for(["storage"])
    @keeper.update(bookmark())
  }
}

task heed_back_and_forward {
  window.on_pageshow(event => {
    if event.persisted { @keeper.come_back() }
    if @standing == :reopening { Nav.reload() }
  })
}

// A figure needn't be drawn again until this changes. It includes the clock's `second`, so that a
// canvas that's resized or wiped during a pause is soon mended.
pub data Edition { year: Int, tick: Int, stop: Stop?, sliced_spot: Int, second: F64 }

pub fn edition(frame_ms: F64) -> Edition {
  now = @town.season
  Edition {
    year: now.year,
    tick: now.tick,
    stop: @stop,
    sliced_spot: @sliced_spot,
    second: (frame_ms / 1000.0).floor(),
  }
}

pub fn begin_another_town() {
  @found = :nothing
  @town = Town(Random.below(town_count), @building.places)
  @sliced_spot = @building.middle_of(:south_tower)
  @is_paused = false
  @stop = none
  @waiting_call = none
  @hurrying_to_year = none
  @crowd = Crowd(@town.season)
  @keeper.take_over(bookmark())
}

fn stop_hurrying() {
  @hurrying_to_year = none
  if @waiting_call.take() is some(wall) { @town.call_to(wall) }
  @crowd = Crowd(@town.season)
  keep_town()
}

pub fn look_at(stop: Stop) {
  if @is_hurrying { stop_hurrying() }
  @stop = stop
}

pub fn return_to_today() { @stop = none }

pub fn slice_at(spot: Int) { @sliced_spot = spot }

pub fn touch(spot: Int) {
  slice_at(spot)
  if @is_looking_back { return }
  wall = @building.places[spot].wall
  if @is_hurrying { @waiting_call = wall } else { @town.call_to(wall) }
}

pub fn toggle_pause() {
  @is_paused = not @is_still
  if @is_hurrying { stop_hurrying() }
}

// Asking again before the years have passed adds to them.
pub fn let_years_pass(years: Int) {
  @hurrying_to_year = (@hurrying_to_year else @town.season.year) + years
  @crowd = Crowd(season.Season())
}

pub fn pass_time(seconds: F64) {
  if @is_looking_back { return }
  if @hurrying_to_year is some(goal) {
    remaining = (goal - @town.season.year) * year_length - @town.season.tick
    @town.advance(
      (seconds * F64(hurried_years_per_second * year_length)).to_int_clamped(0, remaining)
    )
    if @town.season.year == goal { stop_hurrying() }
  } else if not @is_paused {
    ticks = @spare_time + seconds * F64(ticks_per_second)
    @spare_time = ticks - ticks.floor()
    if ticks < 1.0 { return }
    @town.advance(ticks.floor().to_int_clamped())
    @crowd.pass_time(ticks.floor() / F64(ticks_per_second), @town.season)
  }
}
