// What's claimed of the pace: slow on the visitor's walls, and as usual if nobody calls. None of it
// runs.
part of season

pub spec fn Season.is_visitors(self, wall: Wall) -> Bool { @is_visitors[Int(wall)] }

// This is how much longer a wall will take at half pace than at full pace.
spec fn Season.delay_at(self, wall: Wall) -> Int {
  if @is_visitors(wall) { (2 * work_per_wall - @half_strokes(wall)) / 2 } else { 0 }
}

spec fn Season.can_afford(self, delay: Int) -> Bool {
  @work_left.sum() + delay <= working_time_after(@tick)
}

spec fn Season.has_time_for_every_wall(self) -> Bool {
  @can_afford(Wall.all.sum(wall => @delay_at(wall)))
}

// If the town is at the visitor's wall or on its way, and could do the rest of it at half pace and
// still be done in time, then it goes no faster there.
pub spec fn takes_its_time(was: Season, now: Season) -> Bool {
  wall = was.at
  if now.year != was.year or not was.is_visitors(wall) { return true }
  if not was.can_afford(was.delay_at(wall)) { return true }

  now.half_strokes(wall) - was.half_strokes(wall) <= time_for_work(was, now)
    and now.can_afford(now.delay_at(wall))
}

pub proof fn many_frames_are_as_slow_as_one(called: Season, then: Season, now: Season) {
  require called.year == then.year == now.year and not then.is_finished(called.at)
  require sees_the_wall_through(called, then)
  require takes_its_time(called, then) and takes_its_time(then, now)
  claim takes_its_time(called, now)
}

// A wall stays the visitor's until the year ends. In the next year only the promised one is.
pub spec fn remembers_the_visitors_walls(was: Season, now: Season) -> Bool {
  every wall: Wall {
    is_promised = now.year == was.year + 1 and was.promised == wall
    now.is_visitors(wall)
      == (if now.year == was.year { was.is_visitors(wall) } else { is_promised })
  }
}

// The first wall is begun at 3 s. Each takes 6 s, and the next is begun 2⅓ s later.
pub spec fn Season.is_on_the_usual_timetable(self) -> Bool {
  Int(@at) == ((@tick - 20) / 250).clamp(0, 6)
    and @walk_left == (if @at == :south_tower { 0 } else { max(90 + 250 * Int(@at) - @tick, 0) })
    and every wall: Wall {
      begun = 90 + 250 * Int(wall)
      not @is_visitors(wall)
        and @work_done(wall) == (@tick - begun).clamp(0, 180)
        and every stroke in 0..@work_done(wall) {
          @worked_at[Int(wall)][stroke] == begun + stroke + 1
        }
    }
}

// A year that begins with no promise keeps to the timetable for as long as nobody calls.
pub spec fn is_as_usual_if_left_alone(was: Season, now: Season) -> Bool {
  is_left_alone = if now.year == was.year {
    was.is_on_the_usual_timetable()
  } else {
    was.promised is none or now.year > was.year + 1
  }

  if is_left_alone { now.is_on_the_usual_timetable() } else { true }
}
