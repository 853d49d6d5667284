// The town's year. The rains come on a fixed date and wait for nobody, so this file has to see
// that the work is done by then, wherever a visitor sends the town and however often.
import json { Json }

part season/calls, season/pace

// The walls are in the order in which the town goes round them when it's left alone.
pub table Wall | title: Str {
  south_tower  | "south tower"
  middle_tower | "middle tower"
  north_tower  | "north tower"
  east         | "east wall"
  north        | "north wall"
  west         | "west wall"
  south        | "south wall"
}

pub const wall_count = 7

// Time is counted in ticks from the start of each year.
pub const ticks_per_second = 30
pub const plastering_starts = 90
pub const plastering_deadline = 1920
pub const rains_start = 2340
pub const year_length = 2700
pub const work_per_wall = 180  // These are strokes, which take a tick each at the usual pace.
pub const drying_time = 390
const walk_length = 70

pub type Phase = treading | plastering | drying | rains
type Work = Int where 0 <= it <= work_per_wall

// Only the fields that older kept seasons lack have defaults, so that a season that has lost any
// other can't be read.
pub type Season {
  pub readonly year: Int,
  pub readonly tick: Int,
  pub readonly at: Wall,         // The town is at this wall, or on its way there.
  pub readonly promised: Wall?,  // The town will begin here next year.
  pub readonly work_left: [Work; wall_count],
  walk_left: Int,
  worked_at: [[Int; work_per_wall]; wall_count],
  // It was called for or promised this year.
  is_visitors: [Bool; wall_count] = [false; wall_count],
  is_mid_stroke: [Bool; wall_count] = [false; wall_count],  // A slow stroke is half made there.
}
  claim @year >= 1 and 0 <= @tick < year_length and 0 <= @walk_left <= walk_length
  // The work that's left always fits in the time that's left.
  claim @work_left.sum() <= working_time_after(@tick)
  // The town doesn't stand at a finished wall while another one waits.
  claim @work_left[Int(@at)] > 0 or @work_left.sum() == 0
  // No more has been done than there was time for, and only a finished wall is promised.
  claim wall_count * work_per_wall - @work_left.sum() <= max(@tick - plastering_starts, 0)
  claim if @promised is some(wall) { @work_left[Int(wall)] == 0 }
  // No mud was spread later than today, or after the deadline.
  claim every times in @worked_at {
    every time in times { 0 <= time <= min(@tick, plastering_deadline) }
  }
  claim every i in 0..wall_count {
    if @is_mid_stroke[i] { @is_visitors[i] and @work_left[i] > 0 }
  }

pub Season is Json

fn working_time_after(tick: Int) -> Int {
  plastering_deadline - tick.clamp(plastering_starts, plastering_deadline)
}

pub fn Season.new() -> Season {
  claim result.is_on_the_usual_timetable()

  start_of(1, none)
}

fn start_of(year: Int, promised: Wall?) -> Season {
  proved require year >= 1

  var is_visitors = [false; wall_count]
  if promised is some(wall) { is_visitors[Int(wall)] = true }
  Season {
    year,
    tick: 0,
    at: promised else :south_tower,
    promised: none,
    work_left: [work_per_wall; wall_count],
    walk_left: 0,
    worked_at: [[0; work_per_wall]; wall_count],
    is_visitors,
    is_mid_stroke: [false; wall_count],
  }
}

pub spec fn Season.date(self) -> Int { @year * year_length + @tick }

pub fn Season.work_done(self, wall: Wall) -> Int { work_per_wall - @work_left[Int(wall)] }

// The page draws this, so that slow work is seen to move at every tick.
pub fn Season.progress(self, wall: Wall) -> F64 {
  F64(@work_done(wall)) + (if @is_mid_stroke[Int(wall)] { 0.5 } else { 0.0 })
}

// Returns how many ticks ago this much work had been done on a wall, or none if it hasn't yet.
pub fn Season.time_since(self, wall: Wall, work: Int) -> Int? {
  if @work_done(wall) < work { none } else { @tick - @worked_at[Int(wall)][work - 1] }
}

pub fn Season.is_finished(self, wall: Wall) -> Bool {
  claim result == (@work_done(wall) == work_per_wall)

  @work_left[Int(wall)] == 0
}

pub fn Season.phase(self) -> Phase {
  if @tick < plastering_starts { return :treading }
  if @tick >= rains_start { return :rains }
  if @is_finished(@at) { :drying } else { :plastering }
}

fn Season.time_to_spare(self) -> Int { working_time_after(@tick) - @work_left.sum() }

// Slow work wants a spare tick for each stroke that hasn't been begun.
fn Season.time_wanted(self, wall: Wall) -> Int {
  if not @is_visitors[Int(wall)] { return 0 }
  @work_left[Int(wall)] - (if @is_mid_stroke[Int(wall)] { 1 } else { 0 })
}

// On the way to one of the visitor's walls only that one counts, so that the others don't cost the
// visitor the time to find it.
fn Season.time_set_aside(self) -> Int {
  if @is_visitors[Int(@at)] { @time_wanted(@at) } else { Wall.all.sum(wall => @time_wanted(wall)) }
}

// The work stops for a walk only while there's time to spare that isn't set aside. After that, a
// wall's own masons begin without waiting for the others to arrive.
pub fn Season.is_walking(self) -> Bool { @walk_left > 0 and @time_to_spare() > @time_set_aside() }

// Returns the wall that the next tick's work will go to.
pub fn Season.working_on(self) -> Wall? {
  if @phase() == :plastering and not @is_walking() { @at } else { none }
}

// A stroke on the visitor's wall takes two ticks, for as long as the second can be spared.
pub fn Season.is_taking_its_time(self) -> Bool {
  @is_visitors[Int(@at)] and @working_on() is not none and @time_to_spare() > 0
}

// Sends the town to a wall. If that has had its coat, they promise to begin there next year.
pub fn Season.call_to(edit self, wall: Wall) {
  // The call makes this wall the visitor's, unless it's done. It changes nothing else of the pace.
  claim every other: Wall {
    @is_visitors(other) == (old @is_visitors(other) or (other == wall and not @is_finished(wall)))
      and @half_strokes(other) == old @half_strokes(other)
  }

  claim if @is_finished(wall) { @promised == wall } else { @at == wall }
  claim if @is_finished(wall) { @at == old @at } else { @promised == old @promised }
  claim @year == old @year and @tick == old @tick and @work_left == old @work_left

  if @is_finished(wall) {
    @promised = wall
    return
  }

  @is_visitors[Int(wall)] = true
  if wall != @at {
    @at = wall
    @walk_left = walk_length
  }
}

pub fn Season.step(edit self) {
  // The date moves on whatever the state of the work, so the rains are never held back for it.
  claim @date() == old @date() + 1

  // The work goes by half strokes while the town is said to take its time, and otherwise doesn't.
  claim if old @working_on() is some(wall) {
    if old @is_taking_its_time() {
      @half_strokes(wall) == old @half_strokes(wall) + 1 and @is_visitors(wall)
    } else {
      @work_done(wall) == old @work_done(wall) + 1
    }
  }

  // Going round the other walls never uses up the time for the visitor's.
  claim if @year == old @year and not @is_visitors(old @at) and old @has_time_for_every_wall() {
    @has_time_for_every_wall()
  }

  if @tick + 1 == year_length {
    self = start_of(@year + 1, @promised)
    return
  }

  (is_working, is_slow) = (@working_on() is not none, @is_taking_its_time())
  if @walk_left > 0 { @walk_left -= 1 }
  @tick += 1
  if not is_working { return }

  @is_mid_stroke[Int(@at)] = is_slow and not @is_mid_stroke[Int(@at)]
  if @is_mid_stroke[Int(@at)] { return }

  @worked_at[Int(@at)][work_per_wall - @work_left[Int(@at)]] = @tick
  @work_left[Int(@at)] -= 1
  if @work_left[Int(@at)] == 0 and next_unfinished(@work_left, @at) is some(next) {
    @at = next
    @walk_left = walk_length
  }
}

fn next_unfinished(work_left: [Work; wall_count], from: Wall) -> Wall? {
  ahead = Wall.all.first_where(wall => Int(wall) > Int(from) and work_left[Int(wall)] > 0)
  if ahead is none { Wall.all.first_where(wall => work_left[Int(wall)] > 0) } else { ahead }
}

pub proof fn every_wall_is_finished_before_the_rains(season: Season, wall: Wall) {
  claim if season.tick >= plastering_deadline { season.is_finished(wall) }
  claim if season.phase() == :rains { season.is_finished(wall) }
}

pub proof fn every_coat_is_dry_before_the_rains(season: Season, wall: Wall, work: Work) {
  require work >= 1 and season.phase() == :rains
  claim season.time_since(wall, work) is some(age) and age >= drying_time
}

claim drying_time >= 8 * ticks_per_second and year_length <= 90 * ticks_per_second
