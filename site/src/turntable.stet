// How Figure 1 turns. It follows the town slowly by itself, but gives way to the visitor's hand.
import ./drawing/camera
import ./mosque/plan
import ./rules/season { Wall }

const seconds_left_alone = 15.0
const following_speed = 0.3
const asked_speed = 1.3

pub type Turntable {
  pub readonly bearing: F64 = 1.05,
  asked_for: F64? = none,
  seconds_to_hold: F64 = 0.0,
}

pub fn Turntable.new() -> Turntable { Turntable {} }

// A wall is best seen a little from its left, where its beams stand out.
fn best_view(wall: Wall) -> F64 { camera.bearing_of(plan.side_of(wall).outward()) - 0.52 }

pub fn Turntable.hold(edit self) { @seconds_to_hold = seconds_left_alone }

pub fn Turntable.drag(edit self, angle: F64) {
  @bearing += angle
  @asked_for = none
  @hold()
}

pub fn Turntable.nudge(edit self, angle: F64) {
  @asked_for = (@asked_for else @bearing) + angle
  @hold()
}

pub fn Turntable.show(edit self, wall: Wall) {
  @asked_for = @bearing + camera.shortest_turn(@bearing, best_view(wall))
  @hold()
}

pub fn Turntable.pass_time(edit self, seconds: F64, follow: Wall?) {
  @seconds_to_hold = max(@seconds_to_hold - seconds, 0.0)
  if @asked_for is some(goal) {
    @turn_gently(goal - @bearing, asked_speed * seconds)
    if @bearing.is_near(goal, 0.001) { @asked_for = none }
  } else if @seconds_to_hold == 0.0 and follow is some(wall) {
    @turn_gently(camera.shortest_turn(@bearing, best_view(wall)), following_speed * seconds)
  }
}

fn Turntable.turn_gently(edit self, remaining: F64, longest_step: F64) {
  step = longest_step * (remaining.abs() / 0.3).clamp(0.1, 1.0)
  @bearing += remaining.clamp(-step, step)
}
