// The loop that keeps a figure up to date, for as long as its canvas is on the page.
import browser
import ./drawing/flat { Point }
import ./drawing/press { Press }
import ./shown { Edition }

// A hidden tab gets no frames, so a long gap counts as a short one.
const longest_frame_ms = 250.0

// At each frame, this tells the figure how many seconds have passed, and draws it if the edition or
// its `own_state` has changed. It also draws once a second, so that a canvas that's resized or
// wiped during a pause is soon mended.
pub fn animate<T: Equal + Copy>(
  canvas: HTMLCanvasElement,
  size: Point,
  pass_time: fn(F64),
  own_state: fn() -> T,
  draw: fn(Press),
) {
  var sheet = press.for_canvas(canvas) else return
  var last_frame = await Window.next_frame()
  var printed: (Edition, T, F64)? = none
  loop {
    wanted = (shown.edition, own_state(), (last_frame / 1000.0).floor())
    if printed != wanted {
      sheet.begin_sheet(size)
      draw(sheet)
      printed = wanted
    }

    now = await Window.next_frame()
    pass_time(min(now - last_frame, longest_frame_ms) / 1000.0)
    last_frame = now
  }
}
