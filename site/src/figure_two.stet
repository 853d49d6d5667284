// Figure 2: the slice through the spot that was last touched.
import browser
import ./captions
import ./drawing/press
import ./drawing/rings { Wedge }
import ./drawing/slice
import ./visit

live spot = visit.town.spots[visit.sliced_spot]
var wedge = Wedge.fitting(@spot.plaster)

fn animate(canvas: HTMLCanvasElement) {
  var sheet = press.for_canvas(canvas) else return
  var last_frame = await Window.next_frame()
  loop {
    sheet.begin_sheet(rings.sheet)
    slice.draw(sheet, @spot, visit.town, @wedge, visit.is_hurrying)

    now = await Window.next_frame()
    ease_scale((now - last_frame) / 1000.0)
    last_frame = now
  }
}

fn ease_scale(seconds: F64) {
  goal = Wedge.fitting(@spot.plaster).span
  eased = @wedge.span + (goal - @wedge.span) * min(8.0 * seconds, 1.0)
  @wedge = Wedge { span: if eased.is_near(goal, 0.1) { goal } else { eased } }
}

pub view FigureTwo() {
  <figure>
    <canvas
      id="slice"
      role="img"
      aria-label="A slice through the wall, in which the coats lie like tree rings"
      on.mount={await animate(element)}
    ></canvas>
    <figcaption>
      <b>"Fig. 2. "</b>
      <span id="whereabouts">{captions.whereabouts(@spot.place)}</span>
      " "
      <span id="account">{captions.account(@spot.plaster)}</span>
      " Blue seams mark lost years."
    </figcaption>
  </figure>
}
