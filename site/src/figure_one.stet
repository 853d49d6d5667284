// Figure 1: the mosque, which the visitor can turn and touch. Its frames are the town's only clock.
import browser
import icons { Icon }
import vectors { vec2 }
import extra/gestures
import ./drawing/camera { Camera }
import ./drawing/labels { Label }
import ./drawing/outline { Picture }
import ./drawing/press { Press }
import ./drawing/scene
import ./frames
import ./rules/season { Wall }
import ./shown
import ./turntable { Turntable }
import ./visit

const radians_across_figure = 2.6
const radians_per_nudge = 0.45

var table = Turntable()
var pointers = gestures.Pointers.new()
var is_over_wall = false

// The people change places as a hurry begins or ends, even if no time has passed.
fn animate(canvas: HTMLCanvasElement) {
  await frames.animate(canvas, camera.sheet, pass_time, () => (@table.bearing, shown.viewing), draw)
}

fn draw(sheet: Press) {
  sight = scene.Sight {
    patches: shown.patches(),
    season: shown.day,
    seed: visit.town.seed,
    crowd: shown.people,
    traced: shown.traced,
  }

  framing = scene.Framing { bearing: @table.bearing, sliced_spot: visit.sliced_spot }
  scene.draw(sheet, visit.mosque, sight, framing)
}

// This moves the whole town on, and then the turntable.
fn pass_time(seconds: F64) {
  visit.pass_time(seconds)
  if @pointers.count() > 0 { @table.hold() }
  follows_the_work = shown.viewing == :today
    and not shown.is_paused
    and not Window.matches_media("(prefers-reduced-motion: reduce)")
  @table.pass_time(seconds, if follows_the_work { shown.day.at } else { none })
}

fn spot_under(event: PointerEvent) -> Int? {
  picture = Picture(visit.mosque.parts, shown.patches(), Camera(@table.bearing))
  picture.spot_at(vec2(event.x, event.y) * (camera.sheet.x / event.width))
}

fn move_pointer(event: PointerEvent) {
  if @pointers.move(event) is some(motion) {
    @table.drag(-motion.dx / event.width * radians_across_figure)
    @is_over_wall = false
  } else {
    @is_over_wall = spot_under(event) is not none
  }
}

fn lift_pointer(event: PointerEvent) {
  if @pointers.lift(event) and spot_under(event) is some(spot) {
    visit.touch(spot)
    @table.hold()
  }
}

// A held key repeats faster than the figure turns, so a repeat counts for less.
fn turn_by_key(event: KeyEvent, direction: F64) {
  @table.nudge(direction * radians_per_nudge * (if event.repeat { 0.08 } else { 1.0 }))
}

fn move_slice(event: KeyEvent) {
  direction = match event.key {
    "ArrowLeft" => vec2(-1.0, 0.0)
    "ArrowRight" => vec2(1.0, 0.0)
    "ArrowUp" => vec2(0.0, -1.0)
    "ArrowDown" => vec2(0.0, 1.0)
    else => return
  }

  event.prevent_default()
  @table.hold()
  picture = Picture(visit.mosque.parts, shown.patches(), Camera(@table.bearing))
  if picture.spot_beyond(visit.sliced_spot, direction) is some(spot) { visit.slice_at(spot) }
}

fn choose(wall: Wall) {
  visit.touch(visit.mosque.middle_of(wall))
  @table.show(wall)
}

pub view FigureOne() {
  <figure class.looking-back={visit.is_looking_back}>
    <div class="stage">
      <canvas
        id="mosque"
        class.over-wall={@is_over_wall}
        role="img"
        tabindex="0"
        aria-label="An earthen mosque with three towers. The left and right arrow keys turn it."
        aria-describedby="keys"
        on.mount={await animate(element)}
        on.pointerdown={if event.button == 0 { @pointers.press(event) }}
        on.pointermove={move_pointer(event)}
        on.pointerup={lift_pointer(event)}
        on.pointercancel={@pointers.cancel(event)}
        on.keydown={if event.shift { move_slice(event) }}
        on.keydown.left.prevent={turn_by_key(event, 1.0)}
        on.keydown.right.prevent={turn_by_key(event, -1.0)}
      ></canvas>
      <p class="hint">
        "Drag to turn it. "
        if visit.is_looking_back {
          "Touching a wall moves the slice, but calls nobody and promises nothing."
        } else {
          "Touch a wall to call the town there."
        }
        <span id="keys">"Shift and the arrow keys move the slice."</span>
      </p>
      <button class="turn left" aria-label="Turn left" on.click={@table.nudge(radians_per_nudge)}>
        <Icon name={icons.rotate_cw}/>
      </button>
      <button
        class="turn right"
        aria-label="Turn right"
        on.click={@table.nudge(-radians_per_nudge)}
      >
        <Icon name={icons.rotate_ccw}/>
      </button>
    </div>
    <Walls/>
    <Happening/>
    <figcaption>
      <b>"Fig. 1. "</b>
      "The yearly plastering of an earthen mosque: "
      for label in Label.all {
        <i>{label.letter}</i>
        ",\u{a0}{label.meaning}; "
      }
      <i class="slice-mark">"A"</i>
      ",\u{a0}the spot sliced in Fig.\u{a0}2."
      if shown.traced is not none {
        <span id="tracing">" The thin blue line traces the mosque’s outline today."</span>
      }
    </figcaption>
  </figure>
}

view Walls() {
  <div class="walls" role="group" aria-label="Walls">
    for wall in Wall.all {
      <button
        aria-current={if shown.busy_wall == wall { "true" } else { "false" }}
        on.click={choose(wall)}
      >
        {wall.title}
        if shown.bar_of(wall) is some(work) {
          <progress aria-hidden="true" max={season.work_per_wall} value={work}></progress>
        } else {
          <span class="room-for-bar"></span>
        }
      </button>
    }
  </div>
}

view Happening() {
  <p class="happening">
    <span id="happening">{shown.happening}</span>
    if shown.is_paused { <span id="paused">" (Paused.)"</span> }
    <span id="promise" role="status">{shown.promise else ""}</span>
  </p>
}
