// Figure 1: the mosque.
import browser
import ./drawing/camera { Camera }
import ./drawing/press
import ./drawing/scene
import ./visit

// A hidden tab gets no frames, so a long gap counts as a short one.
const longest_frame_ms = 250.0

fn animate(canvas: HTMLCanvasElement) {
  var sheet = press.for_canvas(canvas) else return
  var last_frame = await Window.next_frame()
  loop {
    sheet.begin_sheet(camera.sheet)
    scene.draw(sheet, visit.building, visit.town, Camera(1.05), visit.is_hurrying)

    now = await Window.next_frame()
    visit.pass_time(min(now - last_frame, longest_frame_ms) / 1000.0)
    last_frame = now
  }
}

pub view FigureOne() {
  <figure>
    <canvas
      id="mosque"
      role="img"
      aria-label="An earthen mosque with three towers"
      on.mount={await animate(element)}
    ></canvas>
    <figcaption><b>"Fig. 1."</b>" The yearly plastering of an earthen mosque."</figcaption>
  </figure>
}
