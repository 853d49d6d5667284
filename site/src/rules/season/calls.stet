// What's claimed of the town's answer to a call. None of it runs.
part of season

spec fn Season.half_strokes(self, wall: Wall) -> Int {
  2 * @work_done(wall) + (if @is_mid_stroke[Int(wall)] { 1 } else { 0 })
}

pub spec fn is_only_slowed(was: Season, now: Season) -> Bool {
  identical(now, Season { ..was, is_visitors: now.is_visitors })
}

spec fn time_for_work(was: Season, now: Season) -> Int {
  max(now.tick, plastering_starts) - max(was.tick, plastering_starts)
}

// Between calls, the town stays at a wall until it's finished, and touches no other. Once the mud
// is ready, every tick goes to that wall, apart from what's left of the walk there. It works at no
// less than half pace on the visitor's wall, and at full pace on any other.
pub spec fn sees_the_wall_through(was: Season, now: Season) -> Bool {
  if now.year != was.year or now.is_finished(was.at) { return true }

  time = time_for_work(was, now) - (was.walk_left - now.walk_left)
  work = now.half_strokes(was.at) - was.half_strokes(was.at)
  now.at == was.at
    and now.is_visitors(was.at) == was.is_visitors(was.at)
    and work >= (if was.is_visitors(was.at) { time } else { 2 * time })
    and every wall: Wall {
      wall == was.at or now.half_strokes(wall) == was.half_strokes(wall)
    }
}

// The page moves time a frame at a time, so what's true of each frame has to be true of them all.
pub proof fn many_frames_lose_only_one_walk(called: Season, then: Season, now: Season) {
  require called.year == then.year == now.year and not then.is_finished(called.at)
  require sees_the_wall_through(called, then) and sees_the_wall_through(then, now)
  claim sees_the_wall_through(called, now)
}

// A promise stands for the rest of its year. In the next, no wall is begun until that one is done.
pub spec fn keeps_its_promise(was: Season, now: Season) -> Bool {
  if now.year == was.year { return now.promised == was.promised }
  first = was.promised else return true
  if now.year != was.year + 1 or now.is_finished(first) { return true }

  now.at == first and every wall: Wall { wall == first or now.work_done(wall) == 0 }
}
