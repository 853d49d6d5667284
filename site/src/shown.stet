// What the figures and their captions show. All that differs between today, hurried years and a
// stop is decided here, and they draw what they're given.
import ./captions
import ./crowd { Crowd }
import ./rules/season { Season, Wall }
import ./rules/stops { Stop }
import ./rules/town { Patch }
import ./visit

pub type Viewing = today | hurry | stop(Stop)

pub live viewing: Viewing = if visit.stop is some(stop) {
  :stop(stop)
} else if visit.is_hurrying {
  :hurry
} else {
  :today
}

// Whatever comes and goes within a year would only flicker in a hurry. So hurried years are all
// drawn on a day like this, before any work, wet mud or cloud.
const day_before_work = season_on(0)

// Every stop is drawn on a day like this, when the last wall has dried and no cloud has come yet.
const day_of_rest = season_on(2200)

fn season_on(tick: Int) -> Season {
  var now = Season()
  for _ in 0..tick { now.step() }
  now
}

pub live day = match @viewing {
  :today => visit.town.season
  :hurry => day_before_work
  :stop(_) => day_of_rest
}

pub live people = if @viewing == :today { visit.crowd } else { Crowd(@day) }
pub live year = if @viewing is :stop(stop) { stop.year() } else { visit.town.season.year }

// These are remembered only while time stands still. While it runs, working them out afresh is
// quicker than the page's finding whether they've changed.
live still_patches: Frozen<List<Patch>>? = match @viewing {
  :stop(stop) => Frozen.of(visit.town.patches_at(stop))
  :today if visit.is_paused => Frozen.of(visit.town.patches())
  else => none
}

pub fn patches() -> Frozen<List<Patch>> { @still_patches else Frozen.of(visit.town.patches()) }

// Today's shape is traced over a stop's.
pub live traced: List<Patch>? = if @viewing is :stop(_) { visit.town.patches() } else { none }

pub live spot = if @viewing is :stop(stop) {
  visit.town.spot_at(stop, visit.sliced_spot)
} else {
  visit.town.spots[visit.sliced_spot]
}

// A dashed line shows how far out the outer coat reached when it was new.
pub live dashed_depth: Int? = if @viewing != :hurry
    and @spot.plaster.coats.last() is some(outer)
    and outer.washed() > 0 {
  outer.base + outer.spread
} else {
  none
}

pub live busy_wall: Wall? = if @viewing == :today and not @day.is_finished(@day.at) {
  @day.at
} else {
  none
}

// A stop has no bars.
pub fn bar_of(wall: Wall) -> F64? {
  if @viewing is :stop(_) { none } else { @day.progress(wall) }
}

pub live happening: Text = match @viewing {
  :today => captions.happening(@day, visit.town.seed)
  :hurry => "The years go by, each with its coat and its rains."
  :stop(_) => "Time stands still while you look back. Today is in year {visit.town.season.year}."
}

pub live is_paused = @viewing == :today and visit.is_paused

// A promise stands until its year ends, even if that year is hurried.
pub live promise: Text? = if @viewing is :stop(_) {
  none
} else {
  captions.promise(visit.town.season)
}

// Both figures have to be drawn again whenever this changes.
pub data Edition { year: Int, tick: Int, stop: Stop?, sliced_spot: Int }

pub live edition = Edition {
  year: visit.town.season.year,
  tick: visit.town.season.tick,
  stop: visit.stop,
  sliced_spot: visit.sliced_spot,
}
